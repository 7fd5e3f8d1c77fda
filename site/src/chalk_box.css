.groove {
  height: 1.1rem;
  border-radius: 4px;
  background: #0006;
  overflow: hidden;
}

.stub {
  height: 100%;
  border-radius: 4px 12px 5px 4px / 4px 16px 5px 4px;
  background: linear-gradient(#fff, var(--chalk) 45%, #b4ae9f);
}
