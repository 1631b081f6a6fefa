<!doctype html>
<title>Crash</title>
<body>
<script type="module">
import { openFair, report } from "./playing.js";

const sleep = seconds => new Promise(wake => setTimeout(wake, 1000 * seconds));

async function playWholeFair({ press }) {
  // Chromium writes localStorage five seconds after its first change, and then not for a minute.
  await sleep(6);
  for (let round = 0; round < 5; round++) {
    for (const key of ["d", "ArrowLeft", "b", "n"]) await press(key);
  }

  await sleep(5);
}

async function expectShown({ markup }, text) {
  for (let tries = 0; !markup().includes(text); tries++) {
    if (tries === 200) throw new Error(`${location.search}: the page doesn't show "${text}"`);
    await sleep(0.1);
  }
}

report(async () => {
  const fair = await openFair(1);
  if (location.search === "?before") await playWholeFair(fair);
  await expectShown(fair, "You banked 16 coins, and Duchess");
  await expectShown(fair, "Your best: 38 coins");
});
</script>
