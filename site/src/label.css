.care-label {
  display: flex;
  flex-wrap: wrap;
  align-items: center;
  justify-content: center;
  gap: 12px 28px;
  margin-top: 14px;
  padding: 20px 26px;
  border-radius: 6px;
  outline: 1.5px dashed #a8906a;
  outline-offset: -8px;
  background: var(--paper);
  color: var(--ink);
  box-shadow: 0 6px 16px #0008;
  animation: sew-on 0.6s 1.2s backwards;
}

h2 { font-size: 1.6rem; font-style: italic }
p { color: #5a5044 }
.fate { margin-top: 4px; color: var(--ink); font-weight: 600 }

.choices { display: grid; grid-template-columns: auto auto; gap: 6px }
button { border: 1px solid #a8906a; background: none; color: var(--ink); font-size: 0.9rem }
button:hover { background: #0001 }
button.again { grid-column: 1 / -1; border: 0; background: var(--table); color: var(--cream); font-size: 1rem }

@keyframes sew-on { from { translate: 0 20px; opacity: 0; visibility: hidden } }
