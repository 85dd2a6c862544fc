.prospect {
  display: flex;
  flex-wrap: wrap;
  align-items: center;
  gap: 0.25rem 0.5rem;
  padding: 0.15rem 0;
}

button.remedy { margin-left: auto; }
.clear { margin-right: auto; }
