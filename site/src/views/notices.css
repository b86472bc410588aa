.alert { margin: 0 }

.notice {
  display: flex;
  flex-wrap: wrap;
  align-items: center;
  gap: 0.5rem 1rem;
  padding: 0.6rem 0.75rem 0.6rem 1.25rem;
  border-radius: 14px;
  font-size: 0.85rem;
  background: color-mix(in srgb, var(--aboard) 12%, transparent);
}

.notice span { flex: 1 1 18rem }
