.loss {
  display: flex;
  flex-wrap: wrap;
  align-items: center;
  gap: .75rem 1rem;
  border-color: var(--warning);
  border-inline-start-width: 4px;
}

.loss > div { flex: 1 1 16rem; min-width: 0 }
h2 { margin: 0; font: 600 1.05rem/1.4 var(--font-sans) }
p { margin: 0; overflow-wrap: anywhere }
