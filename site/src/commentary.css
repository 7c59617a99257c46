.commentary {
  display: flex;
  flex-wrap: wrap;
  align-items: center;
  justify-content: end;
  gap: 8px;
  min-height: 74px;
  padding: 6px 16px;
  border-radius: 14px;
  background: var(--panel);
  outline: none;
}
.words { flex: 1 1 300px; }
.headline { margin: 0; font-size: 1.05rem; font-weight: 700; }
.detail { margin: 0; color: var(--same); line-height: 1.25; }
.last { min-width: 9.5em; }
.foul .headline { color: var(--later); }

@media (max-width: 600px) {
  .commentary { padding: 12px; }
  .words { min-height: 5.4rem; }
}
