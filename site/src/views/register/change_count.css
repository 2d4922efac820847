.cover { display: contents }
.wrong :global([role="status"]) { visibility: hidden }
