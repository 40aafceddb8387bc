.stack { --gap: 4px }
label { font-size: 14px; font-weight: 400 }
