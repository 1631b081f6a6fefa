// Helpers for the pages that chromium.py serves.
export const nextFrame = () => new Promise(requestAnimationFrame);

// The diary has a copy in IndexedDB, which would bring back what was erased.
export async function eraseStorage() {
  localStorage.clear();
  for (const { name } of await indexedDB.databases()) {
    await new Promise(done => (indexedDB.deleteDatabase(name).onsuccess = done));
  }
}

export async function openFair(number) {
  localStorage.setItem("sound", "false");
  const frame = document.createElement("iframe");
  frame.src = `/?fair=${number}`;
  document.body.append(frame);

  const page = () => frame.contentDocument?.querySelector(".page");

  // The whole document, with the fair's number left out.
  const markup = () =>
    frame.contentDocument.documentElement.outerHTML.replace(`Fair no. ${number}`, "");

  // Every move changes the page, so a key that does nothing ends in chromium.py's time limit.
  async function press(key) {
    const before = markup();
    page().dispatchEvent(new frame.contentWindow.KeyboardEvent("keydown", { key, bubbles: true }));
    do await nextFrame(); while (markup() === before);
  }

  // Waits until the page has such an element.
  async function find(selector) {
    while (!frame.contentDocument.querySelector(selector)) await nextFrame();
    return frame.contentDocument.querySelector(selector);
  }

  do await nextFrame(); while (!page());
  return { frame, markup, press, find, close: () => frame.remove() };
}

// Posts what went wrong, or nothing if all went well.
export async function report(check) {
  const problem = await check().then(() => "", String);
  await fetch("/verdict", { method: "POST", body: problem });
}
