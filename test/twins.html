<!doctype html>
<title>Twins</title>
<body>
<script type="module">
import { eraseStorage, openFair, report } from "./playing.js";

const donkeys = ["clover", "biscuit", "plato", "nettle", "duchess"];

// Returns the whole document after each move, and the true tastes. A hunch is its dot's tip.
async function play(number, { donkey, sides }, hunch) {
  await eraseStorage();
  const { markup, press, click, find, close } = await openFair(number);
  for (const _ of donkeys.slice(0, donkeys.indexOf(donkey))) {
    for (const key of ["d", "ArrowLeft", "b", "n"]) await press(key);
  }

  const keys = [...sides].flatMap(side => ["d", "p", side === "L" ? "ArrowLeft" : "ArrowRight"]);
  const seen = [markup()];
  if (hunch) {
    await click(`[data-tip="${hunch}"]`);
    seen.push(markup());
  }

  for (const key of [...keys, "b"]) {
    await press(key);
    seen.push(markup());
  }

  const truth = (await find(".entry:has(.truth)")).dataset.tip;
  close();
  return [seen, truth];
}

// Returns the first twin's tastes.
async function compare(twins, hunch) {
  const [first, truth] = await play(twins.fairs[0], twins, hunch);
  const [second] = await play(twins.fairs[1], twins, hunch);
  if (first.pop() === second.pop()) throw new Error(`${twins.donkey}: banking revealed nothing`);

  first.forEach((one, moves) => {
    const other = second[moves];
    if (one === other) return;
    const at = one.split("").findIndex((letter, index) => letter !== other[index]);
    const excerpts = [one, other].map(markup => markup.substring(at - 80, at + 40));
    throw new Error(`${twins.donkey} differs after ${moves} moves:\n${excerpts.join("\n")}`);
  });

  return truth;
}

report(async () => {
  for (const twins of await (await fetch("/site/src/twins.json")).json()) {
    const truth = await compare(twins);

    // This hunch is right for one twin, and wrong for the other.
    await compare(twins, truth);
  }
});
</script>
