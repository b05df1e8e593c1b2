.wind-banner {
  display: flex;
  flex-wrap: wrap;
  align-items: center;
  justify-content: space-between;
  gap: 1.25rem;
  padding: 1.5rem clamp(1rem, 3vw, 2rem) 2rem;
  border-radius: 1rem;
  background: var(--sea);
}

.wind-now { display: grid; gap: 0.25rem; flex: 1 1 16rem; color: #fff }
.wind-now small, .date { color: #d3e6f8 }
.date { display: flex; align-items: center; gap: 0.5rem; font-weight: 600 }
.knots { font-size: clamp(2.5rem, 7vw, 3.5rem); font-weight: 700; line-height: 1.1; letter-spacing: -0.03em }
.no-wind { font-size: 1.75rem; font-weight: 700; line-height: 1.2 }

.wind-form { display: grid; gap: 0.75rem; width: 13rem; padding: 1rem; border-radius: 0.75rem; background: var(--card) }
.wind-form button { width: 100% }

@media (max-width: 36rem) { .wind-form { width: 100% } }

@media print {
  .wind-banner { padding: 0; background: none }
  .wind-now, .wind-now small, .date { color: inherit }
  .wind-form { display: none }
}
