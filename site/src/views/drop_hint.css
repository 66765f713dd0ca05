.hint {
  position: absolute;
  inset: 0;
  display: flex;
  align-items: end;
  height: auto;
  padding: 0;
  overflow: hidden;
  background: none;
  border: 0;
  border-radius: 13px;
}

span {
  flex: 1;
  align-content: center;
  height: 30%;
  color: #fff;
  background: var(--tone);
  font-size: 10px;
  font-weight: 700;
  line-height: 1.1;
  text-align: center;
}

.hint-good { --tone: #17803f; box-shadow: 0 0 0 3px #27b35c }
.hint-poor { --tone: #a8321f }
.hint-barred { --tone: #625f5a; background: color-mix(in srgb, var(--panel) 70%, transparent) }
.is-target { outline: 3px solid var(--foreground); outline-offset: 3px }
