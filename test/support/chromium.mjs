// Opens the built site in Chromium, for what a page test can't set up.
import { spawn } from "node:child_process";
import { once } from "node:events";
import { mkdtemp, readFile, rm } from "node:fs/promises";
import { createServer } from "node:http";
import { tmpdir } from "node:os";
import { extname, join } from "node:path";
import { setTimeout as sleep } from "node:timers/promises";

const types = { ".html": "text/html", ".js": "text/javascript", ".svg": "image/svg+xml" };

async function serve(request, response) {
  const file = join(process.env.SITE, request.url === "/" ? "index.html" : request.url);
  const body = await readFile(file).catch(() => null);
  response.writeHead(body ? 200 : 404, { "content-type": types[extname(file)] ?? "text/plain" });
  response.end(body);
}

// Returns a function that sends a DevTools command down Chromium's pipe, and gives its result.
function connect(chromium) {
  const waiting = new Map();
  let lastId = 0, unread = "";
  chromium.stdio[4].setEncoding("utf8").on("data", text => {
    const messages = (unread + text).split("\0");
    unread = messages.pop();
    for (const message of messages.map(json => JSON.parse(json))) waiting.get(message.id)?.(message);
  });

  return (method, params, sessionId) => new Promise((resolve, reject) => {
    waiting.set(++lastId, ({ error, result }) => error ? reject(Error(error.message)) : resolve(result));
    chromium.stdio[3].write(JSON.stringify({ id: lastId, method, params, sessionId }) + "\0");
  });
}

function tabOf(send) {
  // Runs a function in the page.
  async function run(code, ...values) {
    const expression = `(${code})(...${JSON.stringify(values)})`;
    const reply = await send("Runtime.evaluate", { expression, awaitPromise: true, returnByValue: true });
    if (reply.exceptionDetails) throw Error(reply.result.description);
    return reply.result.value;
  }

  async function until(code, ...values) {
    for (let tries = 0; tries < 600; tries++) {
      if (await run(code, ...values)) return;
      await sleep(50);
    }

    throw Error(`This never came true: ${code} for ${values}`);
  }

  const click = name => until(name => {
    const button = [...document.querySelectorAll("button:enabled")]
      .find(button => (button.ariaLabel ?? button.textContent).startsWith(name));
    button?.click();
    return Boolean(button);
  }, name);

  // Rows of pixels for an element and its outline, each as its red, green and blue.
  async function picture(selector) {
    const clip = await run(selector => {
      const { x, y, width, height } = document.querySelector(selector).getBoundingClientRect();
      const [left, top] = [Math.round(x + scrollX), Math.round(y + scrollY)];
      return { x: left - 3, y: top - 3, width: Math.ceil(width) + 6, height: Math.ceil(height) + 6, scale: 1 };
    }, selector);
    const { data } = await send("Page.captureScreenshot", { clip });
    return run(async png => {
      const image = await createImageBitmap(new Blob([Uint8Array.from(atob(png), c => c.charCodeAt(0))]));
      const canvas = new OffscreenCanvas(image.width, image.height).getContext("2d");
      canvas.drawImage(image, 0, 0);
      return Array.from({ length: image.height }, (_, y) => {
        const row = canvas.getImageData(0, y, image.width, 1).data;
        return Array.from({ length: image.width }, (_, x) => [...row.slice(4 * x, 4 * x + 3)]);
      });
    }, data);
  }

  return { run, until, click, picture };
}

// Gives `visit` a first visit to the page, with these media features.
export async function withPage(media, visit) {
  const server = createServer(serve).listen(0, "127.0.0.1").unref();
  const profile = await mkdtemp(join(tmpdir(), "juggler-"));
  const flags = ["--headless", "--remote-debugging-pipe", "--window-size=1280,1000", `--user-data-dir=${profile}`];

  // Chromium won't start its sandbox as root.
  if (process.getuid() === 0) flags.push("--no-sandbox");
  const chromium = spawn(process.env.CHROME_PATH ?? process.env.CHROME ?? "chromium", flags, {
    stdio: ["ignore", "ignore", "ignore", "pipe", "pipe"],
    timeout: 120_000,
  });
  const ended = once(chromium, "exit"), command = connect(chromium);
  try {
    const { targetId } = await command("Target.createTarget", { url: "about:blank" });
    const { sessionId } = await command("Target.attachToTarget", { targetId, flatten: true });
    const send = (method, params) => command(method, params, sessionId);
    const features = Object.entries(media).map(([name, value]) => ({ name, value }));
    await send("Emulation.setEmulatedMedia", { features });
    await send("Page.navigate", { url: `http://127.0.0.1:${server.address().port}/` });
    await visit(tabOf(send));
  } finally {
    command("Browser.close");
    await ended;
    server.close();
    await rm(profile, { recursive: true, force: true, maxRetries: 10 });
  }
}
