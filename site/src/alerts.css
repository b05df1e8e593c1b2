.alerts { display: grid; grid-template-columns: repeat(auto-fit, minmax(min(20rem, 100%), 1fr)); gap: 0.5rem }
.trip-alert { max-width: none; margin: 0; overflow-wrap: anywhere }
.trip-alert strong { font-size: 1.0625rem }
