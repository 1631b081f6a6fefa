// Helpers for the pages that chromium.py serves.
export const nextFrame = () => new Promise(requestAnimationFrame);

// The diary has a copy in IndexedDB, which would bring back what was erased.
export async function eraseStorage() {
  localStorage.clear();
  for (const { name } of await indexedDB.databases()) {
    await new Promise(done => (indexedDB.deleteDatabase(name).onsuccess = done));
  }
}

export async function openFair(number) {
  localStorage.setItem("sound", "false");
  const frame = document.createElement("iframe");
  frame.src = `/?fair=${number}`;
  document.body.append(frame);

  const page = () => frame.contentDocument?.querySelector(".page");

  // The whole document, with the fair's number left out.
  const markup = () =>
    frame.contentDocument.documentElement.outerHTML.replace(`Fair no. ${number}`, "");

  // This waits for the page to change, so an event that does nothing ends in chromium.py's time limit.
  async function send(target, event) {
    const before = markup();
    target.dispatchEvent(event);
    do await nextFrame(); while (markup() === before);
  }

  const press = key => send(page(), new frame.contentWindow.KeyboardEvent("keydown", { key, bubbles: true }));

  const click = selector =>
    send(page().querySelector(selector), new frame.contentWindow.MouseEvent("click", { bubbles: true }));

  // Waits until the page has such an element.
  async function find(selector) {
    while (!frame.contentDocument.querySelector(selector)) await nextFrame();
    return frame.contentDocument.querySelector(selector);
  }

  do await nextFrame(); while (!page()?.querySelector("main:not([aria-busy=true])"));
  return { frame, markup, press, click, find, close: () => frame.remove() };
}

// Posts what went wrong, or nothing if all went well.
export async function report(check) {
  const problem = await check().then(() => "", String);
  await fetch("/verdict", { method: "POST", body: problem });
}
