<!doctype html>
<title>Twins</title>
<body>
<script type="module">
import { eraseStorage, openFair, report } from "./playing.js";

const donkeys = ["clover", "biscuit", "plato", "nettle", "duchess"];

// Returns the whole document after each move.
async function play(number, { donkey, sides }) {
  await eraseStorage();
  const { markup, press, close } = await openFair(number);
  for (const _ of donkeys.slice(0, donkeys.indexOf(donkey))) {
    for (const key of ["d", "ArrowLeft", "b", "n"]) await press(key);
  }

  const keys = [...sides].flatMap(side => ["d", "p", side === "L" ? "ArrowLeft" : "ArrowRight"]);
  const seen = [markup()];
  for (const key of [...keys, "b"]) {
    await press(key);
    seen.push(markup());
  }

  close();
  return seen;
}

async function compare(twins) {
  const first = await play(twins.fairs[0], twins);
  const second = await play(twins.fairs[1], twins);
  if (first.pop() === second.pop()) throw new Error(`${twins.donkey}: banking revealed nothing`);

  first.forEach((one, moves) => {
    const other = second[moves];
    if (one === other) return;
    const at = one.split("").findIndex((letter, index) => letter !== other[index]);
    const excerpts = [one, other].map(markup => markup.substring(at - 80, at + 40));
    throw new Error(`${twins.donkey} differs after ${moves} moves:\n${excerpts.join("\n")}`);
  });
}

report(async () => {
  for (const twins of await (await fetch("/site/src/twins.json")).json()) await compare(twins);
});
</script>
