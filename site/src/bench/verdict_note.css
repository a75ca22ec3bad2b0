.survivors { display: grid; grid-template-columns: 4.75rem 4.75rem 1fr; gap: 0.5rem }
figcaption { font-size: 0.8rem; font-weight: 700; line-height: 1.2; text-align: center }
.survivors p { font-size: 0.875rem; line-height: 1.3 }
