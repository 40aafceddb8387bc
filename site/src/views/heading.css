.heading {
  display: flex;
  flex-wrap: wrap;
  align-items: center;
  gap: 6px 16px;
  padding: 7px 12px 8px 20px;
}

input, textarea {
  padding-inline: 2px;
  border: 0;
  border-bottom: 1px solid var(--edge);
  border-radius: 0;
  background: none;
  box-shadow: none;
}

input { width: auto }
.title { flex: 1 1 280px; min-width: 0; color: var(--ink); font: 700 22px var(--font-heading) }
button { margin-left: auto }

textarea.handwritten {
  min-height: 72px;
  max-height: none;
  padding-block: 0;
  border: 0;
  background: repeating-linear-gradient(transparent 0 23px, var(--edge) 23px 24px) local;
  font-weight: 400;
  line-height: 24px;
}
