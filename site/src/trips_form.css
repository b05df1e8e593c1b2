.line { display: grid; gap: 0.5rem; padding-top: 0.75rem }
.about { display: grid; overflow-wrap: anywhere }
.about small { font-weight: 400 }
.pair { display: grid; grid-template-columns: 1fr 1fr; gap: 0.5rem }
textarea { min-height: 2.75rem }
