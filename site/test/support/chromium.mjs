// Opens the built site in Chromium, for what Stet's own page tests can't set up.
import { spawn, spawnSync } from "node:child_process";
import { once } from "node:events";
import fs from "node:fs";
import http from "node:http";
import os from "node:os";
import path from "node:path";

const types = { ".html": "text/html", ".js": "text/javascript", ".svg": "image/svg+xml" };

function serve(request, response) {
  const name = request.url === "/" ? "index.html" : request.url;
  fs.readFile(path.join(process.env.SITE, name), (error, body) => {
    response.writeHead(error ? 404 : 200, { "content-type": types[path.extname(name)] ?? "" });
    response.end(body);
  });
}

// Gives a function that sends Chromium a DevTools command, and waits for its result.
function connect(chromium) {
  const waiting = [];
  let unread = "";
  chromium.stdio[4].setEncoding("utf8").on("data", (text) => {
    const messages = (unread + text).split("\0");
    unread = messages.pop();
    for (const message of messages.map((json) => JSON.parse(json))) waiting[message.id]?.(message);
  });

  return async (method, params, sessionId) => {
    const { result, error } = await new Promise((resolve) => {
      const id = waiting.push(resolve) - 1;
      chromium.stdio[3].write(JSON.stringify({ id, method, params, sessionId }) + "\0");
    });
    if (error) throw new Error(`${method}: ${error.message}`);
    return result;
  };
}

// Each tab has storage of its own, and no animations.
async function openTab(send, address, media) {
  const { browserContextId } = await send("Target.createBrowserContext");
  const { targetId } = await send("Target.createTarget", { url: "about:blank", browserContextId });
  const { sessionId } = await send("Target.attachToTarget", { targetId, flatten: true });
  const tab = {
    send: (method, params) => send(method, params, sessionId),

    // Runs a function in the page, once the page has drawn what came before.
    async run(code, ...values) {
      const expression = `new Promise(requestAnimationFrame)
        .then(() => new Promise(requestAnimationFrame))
        .then(() => (${code})(...${JSON.stringify(values)}))`;
      const options = { expression, awaitPromise: true, returnByValue: true };
      const { result, exceptionDetails } = await tab.send("Runtime.evaluate", options);
      if (exceptionDetails) throw new Error(exceptionDetails.exception.description);
      return result.value;
    },

    setMedia(media) {
      const features = Object.entries({ "prefers-reduced-motion": "reduce", ...media });
      return tab.send("Emulation.setEmulatedMedia", {
        features: features.map(([name, value]) => ({ name, value })),
      });
    },

    click: (label) =>
      tab.run((label) => {
        [...document.querySelectorAll("button, .phrase")]
          .find((control) => (control.ariaLabel ?? control.textContent) === label)
          .click();
      }, label),
  };

  const size = { width: 1280, height: 800, deviceScaleFactor: 1, mobile: false };
  await tab.send("Emulation.setDeviceMetricsOverride", size);
  await tab.setMedia(media);
  await tab.send("Page.navigate", { url: address });
  while (!(await tab.run(() => document.readyState === "complete" && !!document.querySelector("main"))));
  return tab;
}

// Passes `steps` a function that opens a tab with the given media features.
export async function withChromium(steps) {
  const names = [process.env.CHROME_PATH, "chromium", "chromium-browser", "google-chrome"];
  const program = names.find((name) => name && spawnSync(name, ["--version"]).status === 0);
  if (!program) return fs.writeFileSync(process.env.SKIP_FILE, "Chromium isn't installed.");

  const server = http.createServer(serve).listen(0, "127.0.0.1");
  await once(server, "listening");
  const profile = fs.mkdtempSync(path.join(os.tmpdir(), "the-long-way-home-"));
  const flags = ["--headless", "--remote-debugging-pipe", `--user-data-dir=${profile}`];

  // Chromium can't have its sandbox as root. It only ever loads our own site.
  if (process.getuid?.() === 0) flags.push("--no-sandbox");
  const chromium = spawn(program, flags, { stdio: ["ignore", "ignore", "ignore", "pipe", "pipe"] });
  const send = connect(chromium);
  try {
    await steps((media) => openTab(send, `http://127.0.0.1:${server.address().port}/`, media));
  } finally {
    send("Browser.close");
    await once(chromium, "exit");
    server.close();
    fs.rmSync(profile, { recursive: true, force: true, maxRetries: 10 });
  }
}
