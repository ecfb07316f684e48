.columns { --gap: 3rem; align-items: start; margin-top: 1.5rem }
.stack { --gap: 1rem }
p { margin: 0 }
.rule { font-size: 1.5rem; font-weight: 600; line-height: 1.3; text-wrap: balance }

.rule-fields {
  display: grid;
  grid-template-columns: repeat(auto-fit, minmax(8rem, 1fr));
  gap: 1rem;
}
