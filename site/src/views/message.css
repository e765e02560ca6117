.message { display: flex; flex: 1; align-items: center; gap: 0.75rem }
p { flex: 1; margin: 0; font: 1.1rem/1.25 var(--serif); color: #eadcc0 }

@media (max-width: 60rem) {
  p { font-size: 0.95rem; text-align: center }
}
