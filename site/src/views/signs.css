.sign {
  position: absolute;
  min-width: 20px;
  min-height: 0;
  padding: 0 6px;
  border-radius: 10px;
  background: var(--paper);
  box-shadow: 0 1px 3px rgb(20 50 50 / 0.4);
  color: var(--bark);
  font-size: 12px;
  font-weight: 700;
  line-height: 20px;
  text-align: center;
  white-space: nowrap;
  translate: -50% 2px;
}

.sign:hover { scale: 1.12 }
.sign-uncharted { background: rgb(30 65 55 / 0.6); box-shadow: none; color: white }
.sign[aria-current="true"], .sign-offsets { background: var(--bark); color: white }
.sign-pink { background: #c2356f; color: white; box-shadow: 0 0 0 1.5px white }
.sign-hidden_pink { background: #ffdce8; color: #8d1f4c }
