.filters { display: flex; flex-wrap: wrap; align-items: center; gap: 6px; min-height: 30px; outline: none }

.filter {
  display: flex;
  align-items: center;
  gap: 4px;
  height: 30px;
  padding: 0 3px 0 6px;
  border-radius: 8px;
  background: var(--sand);
  font-size: 12px;
  white-space: nowrap;
}

.picked { height: auto; min-height: 30px; padding-left: 10px; white-space: normal; overflow-wrap: anywhere }
.filter b { padding: 0 6px; border-radius: 5px; background: var(--ink); color: var(--shell) }

input {
  width: 1.9rem;
  height: 22px;
  min-height: 0;
  padding: 0;
  border-radius: 5px;
  font-size: inherit;
  text-align: center;
  appearance: textfield;
}

input.loss { width: 2.4rem }
input::-webkit-inner-spin-button { appearance: none }
