// Drives the built site in Chromium, for the scripts that need what a page test can't give them.
import { spawn } from "node:child_process";
import { once } from "node:events";
import { mkdtemp, readFile, rm } from "node:fs/promises";
import { createServer } from "node:http";
import { tmpdir } from "node:os";
import { extname, join } from "node:path";

const types = {
  ".html": "text/html",
  ".css": "text/css",
  ".js": "text/javascript",
  ".svg": "image/svg+xml",
};

async function serveSite() {
  const server = createServer(async (request, response) => {
    const path = new URL(request.url, "http://site").pathname;
    const file = join(process.env.SITE, path === "/" ? "index.html" : path);
    const body = await readFile(file).catch(() => null);
    response.writeHead(body ? 200 : 404, { "content-type": types[extname(file)] ?? "text/plain" });
    response.end(body);
  });
  await once(server.listen(0, "127.0.0.1"), "listening");
  return server;
}

// Returns a function that sends a command of the DevTools protocol, and waits for its answer.
function connect(chromium) {
  const waiting = new Map();
  let lastId = 0, unread = "";
  chromium.stdio[4].setEncoding("utf8").on("data", (text) => {
    const messages = (unread + text).split("\0");
    unread = messages.pop();
    for (const message of messages.map(JSON.parse)) waiting.get(message.id)?.(message);
  });

  return (method, params = {}, sessionId) => new Promise((resolve, reject) => {
    waiting.set(++lastId, ({ result, error }) => error ? reject(Error(error.message)) : resolve(result));
    chromium.stdio[3].write(JSON.stringify({ id: lastId, method, params, sessionId }) + "\0");
  });
}

async function openTab(sendToBrowser, url) {
  const { targetId } = await sendToBrowser("Target.createTarget", { url, newWindow: true });
  const { sessionId } = await sendToBrowser("Target.attachToTarget", { targetId, flatten: true });
  const tab = {
    send: (method, params) => sendToBrowser(method, params, sessionId),

    // Calls a function in the page.
    async run(code, ...values) {
      const expression = `(${code})(...${JSON.stringify(values)})`;
      const answer = await tab.send("Runtime.evaluate", { expression, awaitPromise: true, returnByValue: true });
      if (answer.exceptionDetails) throw Error(answer.exceptionDetails.exception.description);
      return answer.result.value;
    },

    async waitFor(code, ...values) {
      const deadline = Date.now() + 30_000;
      while (!await tab.run(code, ...values).catch(() => false)) {
        if (Date.now() > deadline) throw Error(`never came true: ${code} of ${values}`);
        await new Promise((resolve) => setTimeout(resolve, 2));
      }
    },

    texts: (selector) => tab.run((all) => [...document.querySelectorAll(all)].map((it) => it.innerText), selector),

    // Waits for a control with this label, and clicks it.
    click: (label) => tab.waitFor((label) => {
      const control = [...document.querySelectorAll("button, [role=menuitem], [role=tab]")].find(
        (it) => !it.disabled && it.checkVisibility() && (it.ariaLabel ?? it.textContent.trim()) === label,
      );
      control?.click();
      return Boolean(control);
    }, label),
  };

  await tab.waitFor(() => Boolean(document.querySelector("#desk")));
  return tab;
}

// Gives `steps` a function that opens a tab, in a browser that has nothing saved.
export async function inChromium(steps) {
  const server = await serveSite();
  const profile = await mkdtemp(join(tmpdir(), "butter-"));
  const flags = ["--headless", "--remote-debugging-pipe", `--user-data-dir=${profile}`];
  if (process.env.STET_NO_BROWSER_SANDBOX === "1") flags.push("--no-sandbox");
  const chromium = spawn(process.env.CHROME_PATH || process.env.CHROME || "chromium", flags, {
    stdio: ["ignore", "ignore", "ignore", "pipe", "pipe"],
    timeout: 300_000,
  });
  const exited = once(chromium, "exit");
  const send = connect(chromium);
  try {
    await Promise.race([
      steps(() => openTab(send, `http://127.0.0.1:${server.address().port}/`)),
      exited.then(() => Promise.reject(Error("Chromium stopped"))),
    ]);
  } finally {
    chromium.kill();
    server.close();
    await exited;
    await rm(profile, { recursive: true, force: true, maxRetries: 10 });
  }
}
