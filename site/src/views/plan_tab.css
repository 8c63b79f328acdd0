form {
  display: grid;
  flex: none;
  grid-template-columns: repeat(2, minmax(0, 1fr));
  gap: 8px 10px;
  align-items: center;
  padding: 10px 14px 0;
}

label { gap: 2px 8px; margin: 0; font-size: 0.85rem; }
form button { justify-self: stretch; margin: 0; padding-inline: 6px; }

.progress { margin: 0; padding: 10px 14px; font-size: 0.85rem; }
.show-plan { flex: none; align-self: start; margin: 0 14px 10px; }
