// Finds what says what each amount in a table is, as the browser has drawn it. It needs unreadable.js.

// `cardLabels` has the lines of text that the style sheets put before each cell of the page.
function labeledAmounts(currency, tables, cardLabels) {
  const cells = [...document.querySelectorAll("td")];
  return [...screen().querySelectorAll(tables)].flatMap(table => {
    const amounts = rangesIn(table, amountPattern(currency));
    const places = amounts.map(range => range.getBoundingClientRect());
    return amounts.map((amount, i) => {
      const cell = amount.startContainer.parentElement.closest("td");
      const labels = labelsOf(cell, cardLabels[cells.indexOf(cell)]);
      return {
        label: labels.map(pieces => pieces.map(piece => piece.text).join(" ")).join(", "),
        amount: `${amount}`.replace(/\s/g, " "),
        fault: labels.map(pieces => labelFault(pieces, places[i], places)).find(Boolean) ?? null,
      };
    });
  });
}

// A card labels each cell. A table heads its columns, and may head its rows as well.
function labelsOf(cell, cardLabel) {
  const style = getComputedStyle(cell, "::before");
  if (cardLabel.length > 0) {
    return [cardLabel.map(({ text, box }) => ({ text, box: new DOMRect(...box), holder: cell, style }))];
  }
  const columnHeading = cell.closest("table").tHead.rows[0].cells[cell.cellIndex];
  return [...cell.parentElement.querySelectorAll("th"), columnHeading].map(heading =>
    rangesIn(heading, "\\S+").map(word => {
      const holder = word.startContainer.parentElement;
      return { text: `${word}`, box: word.getBoundingClientRect(), holder, style: getComputedStyle(holder) };
    }),
  );
}

function labelFault(pieces, amount, allAmounts) {
  if (pieces.length === 0) return "isn't drawn";
  for (const { box, holder, style } of pieces) {
    const isShown = holder.checkVisibility({ opacityProperty: true }) && style.visibility === "visible";
    const isClear = style.opacity === "0" || style.color === "rgba(0, 0, 0, 0)";
    if (!isShown || isClear || box.width === 0) return "is invisible";
    if (style.overflowX !== "visible" && box.width > parseFloat(style.width) + 0.5) return "is cut off";
    if (allAmounts.some(other => sharesColumn(box, other) && sharesLine(box, other))) return "overlaps an amount";
    const fault = placementFault(box, holder);
    if (fault) return fault;
  }
  const frame = pieces[0].holder.closest("th")?.getBoundingClientRect() ?? pieces[0].box;
  const isAtHead = sharesColumn(frame, amount) && frame.bottom <= amount.top;
  return sharesLine(frame, amount) || isAtHead ? null : "is neither beside it nor at the head of its column";
}

function sharesLine(a, b) {
  return a.top < b.bottom - 0.5 && b.top < a.bottom - 0.5;
}

function sharesColumn(a, b) {
  return a.left < b.right - 0.5 && b.left < a.right - 0.5;
}
