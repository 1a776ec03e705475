// Returns each block of the page that has one of the names, as { text, drawn, is_in_order }.
// `drawn` has its characters from left to right, a line at a time. Spaces are left out.
names => {
  const blocks = new Map();
  const walker = document.createTreeWalker(document.body, NodeFilter.SHOW_TEXT);
  for (let node; (node = walker.nextNode()); ) {
    let block = node.parentElement;
    while (getComputedStyle(block).display == "inline") block = block.parentElement;
    // A message that's only for screen readers is clipped.
    if (!block.checkVisibility() || getComputedStyle(block).clipPath != "none") continue;
    if (!blocks.has(block)) blocks.set(block, []);
    for (const { 0: character, index } of node.data.matchAll(/[^\s\p{Cf}]/gu)) {
      const range = new Range();
      range.setStart(node, index);
      range.setEnd(node, index + 1);
      const { left, width, top, height } = range.getBoundingClientRect();
      const letter = { character, x: left + width / 2, y: top + height / 2 };
      if (width > 0) blocks.get(block).push(letter);
    }
  }

  return [...blocks.values()].flatMap(letters => {
    const text = letters.map(letter => letter.character).join("");
    for (const name of names.map(name => name.replace(/[\s\p{Cf}]/gu, ""))) {
      for (let at = text.indexOf(name); at >= 0; at = text.indexOf(name, at + name.length)) {
        for (const letter of letters.slice(at, at + name.length)) letter.name_at = at;
      }
    }
    if (letters.every(letter => letter.name_at == null)) return [];

    // On a line, a name runs from right to left, and everything else from left to right.
    const is_beside = (a, b) => Math.abs(a.y - b.y) < 6;
    const is_same_name = (a, b) => a.name_at != null && a.name_at == b.name_at;
    const comes_before = (a, b) => (is_same_name(a, b) ? b.x < a.x : a.x < b.x);
    const is_in_order = letters.every((a, i) =>
      letters.slice(i + 1).every(b => !is_beside(a, b) || comes_before(a, b))
    );
    const drawn = letters.toSorted((a, b) => (is_beside(a, b) ? a.x - b.x : a.y - b.y));
    return [{ text, drawn: drawn.map(letter => letter.character).join(""), is_in_order }];
  });
}
