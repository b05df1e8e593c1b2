.wind-field { display: grid; gap: 0.375rem; align-content: start }
.input { max-width: 9rem }
