/* A row's link covers the whole row, and this has to be above it. It takes two lines, to fit a phone. */
.change-nights {
  position: relative;
  z-index: 1;
  height: auto;
  padding: 3px 6px;
  font-size: 0.75rem;
  line-height: 1.15;
  white-space: normal;
}
