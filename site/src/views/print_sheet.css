svg { display: block; width: 100%; max-height: 11cm; print-color-adjust: exact }
p { max-width: none; margin: 0.2rem 0 }
