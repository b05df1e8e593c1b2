.closed { flex-wrap: wrap; align-items: center }
.why { flex: 1 1 12rem; min-width: 0 }
.closed button { min-height: 2.75rem }
