<!doctype html>
<title>Twins</title>
<body>
<script type="module">
// twins.py serves this beside the built site. It plays each pair of twins, and posts what went wrong.
const donkeys = ["clover", "biscuit", "plato", "nettle", "duchess"];

const nextFrame = () => new Promise(requestAnimationFrame);

// Returns the whole document after each move, with the fair's number left out.
async function play(number, { donkey, sides }) {
  localStorage.clear();
  localStorage.setItem("sound", "false");
  const frame = document.createElement("iframe");
  frame.src = `/?fair=${number}`;
  document.body.append(frame);

  const page = () => frame.contentDocument?.querySelector(".page");
  const markup = () =>
    frame.contentDocument.documentElement.outerHTML.replace(`Fair no. ${number}`, "");

  // Every move changes the page, so a key that does nothing ends in twins.py's time limit.
  async function press(key) {
    const before = markup();
    page().dispatchEvent(new frame.contentWindow.KeyboardEvent("keydown", { key, bubbles: true }));
    do await nextFrame(); while (markup() === before);
  }

  do await nextFrame(); while (!page());
  for (const _ of donkeys.slice(0, donkeys.indexOf(donkey))) {
    for (const key of ["d", "ArrowLeft", "b", "n"]) await press(key);
  }

  const keys = [...sides].flatMap(side => ["d", "p", side === "L" ? "ArrowLeft" : "ArrowRight"]);
  const seen = [markup()];
  for (const key of [...keys, "b"]) {
    await press(key);
    seen.push(markup());
  }

  frame.remove();
  return seen;
}

async function compare(twins) {
  const first = await play(twins.fairs[0], twins);
  const second = await play(twins.fairs[1], twins);
  if (first.pop() === second.pop()) throw new Error(`${twins.donkey}: banking revealed nothing`);

  first.forEach((one, moves) => {
    const other = second[moves];
    if (one === other) return;
    const at = one.split("").findIndex((letter, index) => letter !== other[index]);
    const excerpts = [one, other].map(markup => markup.substring(at - 80, at + 40));
    throw new Error(`${twins.donkey} differs after ${moves} moves:\n${excerpts.join("\n")}`);
  });
}

let problem = "";
try {
  for (const twins of await (await fetch("/twins.json")).json()) await compare(twins);
} catch (error) {
  problem = String(error);
}

await fetch("/verdict", { method: "POST", body: problem });
</script>
