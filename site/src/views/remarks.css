.outcome {
  --tone: var(--muted-foreground);
  display: flex;
  flex-wrap: wrap;
  gap: 0 5px;
  font-size: 12px;
}

.outcome span { color: var(--tone) }
.caution { --tone: var(--caution) }
