// Measures text as the browser has drawn it, whichever element it's in.

// Gives a line for each amount on the screen that can't be read in full, on one line with its sign.
function unreadableAmounts(currency) {
  const page = document.documentElement;
  const fields = [...screen().querySelectorAll("[inputmode=decimal]")];
  return [
    ...faultsOf(amountPattern(currency), range => (lineCount(range) > 1 ? "is on two lines" : rangeFault(range))),
    ...fields.filter(field => field.scrollWidth > field.clientWidth).map(field => `${field.value} is cut off in its field`),
    ...(page.scrollWidth > page.clientWidth ? ["the whole page scrolls sideways"] : []),
  ];
}

// A reference may wrap.
function unreadableReferences(pattern) {
  return faultsOf(pattern, rangeFault);
}

function screen() {
  return [...document.querySelectorAll("dialog[open]")].at(-1) ?? document.querySelector("main");
}

function literal(text) {
  return text.replace(/[$.*+?()[\]{}|^\\]/g, "\\$&");
}

function amountPattern(currency) {
  const format = new Intl.NumberFormat("en-US", { style: "currency", currency });
  return [-1, 1].map(amount => literal(format.format(amount)).replace(/1\D+00/, "\\d[\\d\\s.,'’]*\\d")).join("|");
}

// Gives the range of each match that's drawn.
function rangesIn(root, pattern) {
  const [ranges, walker] = [[], document.createTreeWalker(root, NodeFilter.SHOW_TEXT)];
  for (let node; (node = walker.nextNode()); ) {
    for (const match of node.data.matchAll(new RegExp(pattern, "g"))) {
      const range = new Range();
      range.setStart(node, match.index);
      range.setEnd(node, match.index + match[0].length);
      if (range.getClientRects().length > 0) ranges.push(range);
    }
  }
  return ranges;
}

function faultsOf(pattern, faultOf) {
  const ranges = rangesIn(screen(), pattern);
  if (ranges.length === 0) return [`nothing matches ${pattern}`];
  return ranges.flatMap(range => {
    const fault = faultOf(range);
    return fault ? [`${range} ${fault}`] : [];
  });
}

function lineCount(range) {
  return new Set([...range.getClientRects()].map(line => Math.round(line.bottom))).size;
}

function rangeFault(range) {
  return placementFault(range.getBoundingClientRect(), range.startContainer.parentElement);
}

// Text that leaves a box around it is cut off, or drawn over its neighbor. Only a table may scroll
// sideways, and not on paper.
function placementFault({ left, right }, holder) {
  for (let box = holder; box; box = box.parentElement) {
    const [style, edges] = [getComputedStyle(box), box.getBoundingClientRect()];
    if (["inline", "contents"].includes(style.display)) continue;
    const name = [box.localName, ...box.classList].join(".");
    const hasEllipsis = style.textOverflow === "ellipsis" && style.overflowX !== "visible";
    if (hasEllipsis && right > edges.right - parseFloat(style.paddingRight) + 0.5) return `is cut off by ${name}`;
    if (style.overflowX === "auto" && box.querySelector(":scope > table") && !matchMedia("print").matches) {
      return edges.right > innerWidth ? "is in a table that's outside the window" : null;
    }
    if (left < edges.left - 0.5 || right > edges.right + 0.5) return `sticks out of ${name}`;
    if (style.position === "fixed") break;
  }
  return left < 0 || right > innerWidth ? "is outside the window" : null;
}
