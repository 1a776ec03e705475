{
  "text: This changed to “{text}” while you were editing.": "This changed to “\u2068{text}\u2069” while you were editing."
}
