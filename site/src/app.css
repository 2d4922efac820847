.desk {
  display: grid;
  grid-template: auto auto minmax(0, 1fr) / minmax(0, 1fr) 19.5rem;
  gap: 0.6rem 1rem;
  max-width: 100rem;
  height: 100dvh;
  margin-inline: auto;
  padding: 0.75rem 1rem;
}

.work { display: grid; grid-template: auto auto minmax(min-content, 1fr) / minmax(0, 1fr); gap: 0.75rem }

/* On a low screen, the jobs and the needs push the register down and don't squeeze it shut. */
@media screen and (width >= 64rem) and (height >= 34rem) {
  .work { overflow-y: auto }
}

/* Without room for the panel at the side, the page scrolls and the panel goes under the register. */
@media (width < 64rem), (height < 34rem) {
  .desk { display: block; height: auto; padding-inline: 0.75rem }
  .work { grid-template-rows: auto auto minmax(min-content, 75dvh); margin-top: 0.75rem }
}

@media print {
  .desk, .work { display: block; height: auto }
}
