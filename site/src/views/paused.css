/* The four buttons go in one row, or two by two in a narrow window. */
.paused { width: 36rem }

@media (width < 38rem) {
  footer { display: grid; grid-template-columns: 1fr 1fr }
}
