.sharing {
  display: flex;
  gap: 0.5rem;
  align-items: center;
  margin: 0;
  padding-block-start: 0.65rem;
  border-block-start: 1px solid #8884;
}

p { margin: 0 }
input { flex: 1; inline-size: 0; text-overflow: ellipsis }
