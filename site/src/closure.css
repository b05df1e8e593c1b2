.closed { flex-wrap: wrap; align-items: center }
.why { flex: 1 1 12rem; min-width: 0 }
.closing { text-align: end }
.closed button, .closing button { min-height: 2.75rem }

@media print { button { display: none } }
