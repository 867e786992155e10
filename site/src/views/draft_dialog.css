form { max-width: none }

textarea {
  height: 52dvh;
  max-height: none;
  field-sizing: fixed;
  background: white;
  font: 1.0625rem/1.5 var(--serif);
}
