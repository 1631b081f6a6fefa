// What reopening.py does inside a page.
const resultOf = request => new Promise(done => (request.onsuccess = () => done(request.result)));

var isDiskBusy = false;

// Keeps each database that has something in it busy, as a slow disk would, until that's unset.
async function keepDiskBusy() {
  isDiskBusy = true;
  for (const { name } of await indexedDB.databases()) {
    const database = await resultOf(indexedDB.open(name));
    for (const storeName of database.objectStoreNames) {
      const store = database.transaction(storeName, "readwrite").objectStore(storeName);
      const keepBusy = () => isDiskBusy && resultOf(store.count()).then(keepBusy);
      if (await resultOf(store.count())) keepBusy();
    }

    database.close();
  }
}

var copiedLink;

function clickEverything() {
  navigator.clipboard.writeText = async text => (copiedLink = text);
  const controls = 'button:not([aria-label="How to play"], dialog *), .cart, .dot';
  for (const control of document.querySelector(".page").querySelectorAll(controls)) {
    control.dispatchEvent(new MouseEvent("click", { bubbles: true }));
  }
}

// The address, what the page says of the play, and the saved diary.
function outcome() {
  const parts = ".lineup, .commentary, .pot, .ladder, .tally, footer > span, dialog";
  const texts = [...document.querySelectorAll(parts)].map(part => part.textContent);
  const diaries = Object.keys(localStorage).filter(key => key.endsWith("diary"));
  return [location.search, ...texts, ...diaries.map(key => localStorage[key])].join("\n");
}
