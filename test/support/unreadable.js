// Measures text as the browser has drawn it, whichever element it's in.

// Gives a line for each amount on the screen that can't be read in full, on one line with its sign.
function unreadableAmounts(currency) {
  const format = new Intl.NumberFormat("en-US", { style: "currency", currency });
  const shapes = [-1, 1].map(amount => literal(format.format(amount)).replace(/1\D+00/, "\\d[\\d\\s.,'’]*\\d"));
  const page = document.documentElement;
  const fields = [...screen().querySelectorAll("[inputmode=decimal]")];
  return [
    ...faultsOf(shapes.join("|"), range => (lineCount(range) > 1 ? "is on two lines" : placementFault(range))),
    ...fields.filter(field => field.scrollWidth > field.clientWidth).map(field => `${field.value} is cut off in its field`),
    ...(page.scrollWidth > page.clientWidth ? ["the whole page scrolls sideways"] : []),
  ];
}

// A reference may wrap.
function unreadableReferences(pattern) {
  return faultsOf(pattern, placementFault);
}

function screen() {
  return [...document.querySelectorAll("dialog[open]")].at(-1) ?? document.querySelector("main");
}

function literal(text) {
  return text.replace(/[$.*+?()[\]{}|^\\]/g, "\\$&");
}

function faultsOf(pattern, faultOf) {
  const [faults, walker] = [[], document.createTreeWalker(screen(), NodeFilter.SHOW_TEXT)];
  let count = 0;
  for (let node; (node = walker.nextNode()); ) {
    for (const match of node.data.matchAll(new RegExp(pattern, "g"))) {
      const range = new Range();
      range.setStart(node, match.index);
      range.setEnd(node, match.index + match[0].length);
      if (range.getClientRects().length === 0) continue;
      count += 1;
      const fault = faultOf(range);
      if (fault) faults.push(`${match[0]} ${fault}`);
    }
  }
  return count > 0 ? faults : [`nothing matches ${pattern}`];
}

function lineCount(range) {
  return new Set([...range.getClientRects()].map(line => Math.round(line.bottom))).size;
}

// Text that leaves a box around it is cut off, or drawn over its neighbor. Only a table may scroll
// sideways, and not on paper.
function placementFault(range) {
  const { left, right } = range.getBoundingClientRect();
  for (let box = range.startContainer.parentElement; box; box = box.parentElement) {
    const [style, edges] = [getComputedStyle(box), box.getBoundingClientRect()];
    if (["inline", "contents"].includes(style.display)) continue;
    const name = [box.localName, ...box.classList].join(".");
    const hasEllipsis = style.textOverflow === "ellipsis" && style.overflowX !== "visible";
    if (hasEllipsis && right > edges.right - parseFloat(style.paddingRight) + 0.5) return `is cut off by ${name}`;
    if (style.overflowX === "auto" && box.querySelector(":scope > table") && !matchMedia("print").matches) {
      return edges.right > innerWidth ? "is in a table that's outside the window" : null;
    }
    if (left < edges.left - 0.5 || right > edges.right + 0.5) return `sticks out of ${name}`;
    if (style.position === "fixed") break;
  }
  return left < 0 || right > innerWidth ? "is outside the window" : null;
}
