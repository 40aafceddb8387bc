.fix { font-size: 14px; font-weight: 400 }
.dial { display: grid; grid-template-columns: 1fr 62px auto; align-items: center; gap: 8px }
.dial input { width: 100%; min-width: 0 }

.ratio {
  padding-inline: 7px;
  background: #fff;
  color: var(--pen);
  font-size: 15px;
  font-weight: 600;
}

.ratio:invalid { border-color: var(--red-pencil) }
