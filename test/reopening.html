<!doctype html>
<meta charset="utf-8">
<title>Reopening</title>
<body>
<script type="module">
import { eraseStorage, nextFrame, openFair, report } from "./playing.js";

const sleep = seconds => new Promise(wake => setTimeout(wake, 1000 * seconds));
const resultOf = request => new Promise(done => (request.onsuccess = () => done(request.result)));

const oneRound = ["d", "ArrowLeft", "b", "n"];
const wholeFair = Array(5).fill(oneRound).flat();

// A crash takes localStorage back to one of these moments, and leaves IndexedDB as it was.
async function playAndListMoments() {
  const moments = [{}];
  async function play(number, ...stretches) {
    const { press, close } = await openFair(number);
    for (const keys of stretches) {
      for (const key of keys) await press(key);
      moments.push({ ...localStorage });
    }

    // This lets the last save reach IndexedDB.
    await sleep(3);
    close();
  }

  // This moment has moves that a later save went against, as when two tabs disagree.
  await play(1, ["d", "ArrowRight"]);
  await eraseStorage();
  await play(1, ["d"], ["ArrowLeft", "h"], ["b"], wholeFair.slice(3));
  await play(2, oneRound, ["d", "ArrowLeft"]);

  // The last one isn't out of date.
  return moments.slice(0, -1);
}

function goBackTo(moment) {
  localStorage.clear();
  Object.assign(localStorage, moment);
}

// Keeps each database that has something in it busy, as a slow disk would, while the work is done.
async function whileDiskIsBusy(work) {
  let isBusy = true;
  for (const { name } of await indexedDB.databases()) {
    const database = await resultOf(indexedDB.open(name));
    for (const storeName of database.objectStoreNames) {
      const store = database.transaction(storeName, "readwrite").objectStore(storeName);
      const keepBusy = () => isBusy && resultOf(store.count()).then(keepBusy);
      if (await resultOf(store.count())) keepBusy();
    }

    database.close();
  }

  await work();
  isBusy = false;
}

async function load(frame, address) {
  await new Promise(done => Object.assign(frame, { onload: done, src: address }));
  while (!frame.contentDocument.querySelector(".page")) await nextFrame();
}

async function pressEverything({ contentDocument, contentWindow }) {
  const page = contentDocument.querySelector(".page");
  let link;
  contentWindow.navigator.clipboard.writeText = async text => (link = text);
  for (const key of ["n", "h", "c", "b", "d", "p", "ArrowLeft", "ArrowRight"]) {
    page.dispatchEvent(new contentWindow.KeyboardEvent("keydown", { key, bubbles: true }));
  }

  const controls = 'button:not([aria-label="How to play"]), .cart, .entry';
  for (const control of page.querySelectorAll(controls)) {
    control.dispatchEvent(new contentWindow.MouseEvent("click", { bubbles: true }));
  }

  await sleep(0.3);
  const shown = page.querySelector("footer > span").textContent;
  if (link !== shown.replace("Fair no. ", `${location.origin}/?fair=`)) {
    throw new Error(`The link to ${shown} was copied as ${link}`);
  }
}

// The address, what the page says of the play, and the saved diary.
function outcome({ contentDocument, contentWindow }) {
  const parts = ".lineup, .commentary, .pot, .ladder, .tally, footer > span, dialog";
  const texts = [...contentDocument.querySelectorAll(parts)].map(part => part.textContent);
  const diaries = Object.keys(localStorage).filter(key => key.endsWith("diary"));
  return [contentWindow.location.search, ...texts, ...diaries.map(key => localStorage[key])].join("\n");
}

async function settledOutcome(frame) {
  do await sleep(0.2); while (frame.contentDocument.querySelector("[aria-busy=true]"));
  return outcome(frame);
}

report(async () => {
  const moments = await playAndListMoments();
  const atQuitting = { ...localStorage };
  const frame = document.body.appendChild(document.createElement("iframe"));
  for (const address of ["/?fair=1", "/?fair=2", "/?fair=3", "/", "/?fair=hay"]) {
    goBackTo(atQuitting);
    await load(frame, address);
    const wanted = await settledOutcome(frame);
    for (const [index, moment] of moments.entries()) {
      await new Promise(done => Object.assign(frame, { onload: done, src: "about:blank" }));
      goBackTo(moment);
      await whileDiskIsBusy(async () => {
        await load(frame, address);
        await pressEverything(frame);
        // An impatient player reloads whatever the address is by then.
        if (index % 2 === 1) await load(frame, frame.contentWindow.location.href);
      });

      const found = await settledOutcome(frame);
      if (found !== wanted) {
        throw new Error(`${address}, from moment ${index}, gave:\n${found}\n\nAn ordinary quit gave:\n${wanted}`);
      }
    }
  }
});
</script>
