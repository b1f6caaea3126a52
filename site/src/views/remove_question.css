h2 { overflow-wrap: anywhere }
.heir { max-width: 100%; border-left: 7px solid var(--duty); white-space: normal; overflow-wrap: anywhere }
