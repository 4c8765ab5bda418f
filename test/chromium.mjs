// Opens the built page in Chromium, for what a test's own tab can't do. This isn't a script itself.
import { spawn } from "node:child_process";
import { once } from "node:events";
import { existsSync, mkdtempSync, readFileSync, rmSync } from "node:fs";
import { createServer } from "node:http";
import { tmpdir } from "node:os";
import { extname, join } from "node:path";
import { setTimeout as sleep } from "node:timers/promises";

const types = { ".html": "text/html", ".js": "text/javascript", ".wasm": "application/wasm" };

// Calls `use` with the page, which is paused at 0:00 and draws no more frames.
export async function withPage({ hasTouchScreen = false }, use) {
  const server = await serve(process.env.SITE);
  const profile = mkdtempSync(join(tmpdir(), "foam-"));
  const browser = launch(profile);
  const closed = once(browser, "close");
  const send = connect(browser);
  try {
    const { targetId } = await send("Target.createTarget", { url: "about:blank" });
    const { sessionId } = await send("Target.attachToTarget", { targetId, flatten: true });
    const page = new Page((method, params) => send(method, params, sessionId));
    await page.send("Emulation.setTouchEmulationEnabled", { enabled: hasTouchScreen });
    await page.load(`http://127.0.0.1:${server.address().port}/`);
    await use(page);
  } finally {
    send("Browser.close");
    await closed;
    server.close();
    rmSync(profile, { recursive: true, force: true, maxRetries: 5 });
  }
}

class Page {
  constructor(send) {
    this.send = send;
  }

  async load(url) {
    await this.forceColors(null);
    await this.resize(400, 400);
    await this.send("Page.navigate", { url });
    while (!(await this.run(() => document.querySelector("dd") !== null))) await sleep(100);

    // The GPU is in software, and nothing here looks at the foam.
    await this.run(() => {
      const nextFrame = requestAnimationFrame;
      window.requestAnimationFrame = () => 0;
      return new Promise(done => nextFrame(done));
    });
  }

  // Runs a function in the page, and gives its result.
  async run(code, ...values) {
    const expression = `(${code})(...${JSON.stringify(values)})`;
    const reply = await this.send("Runtime.evaluate", { expression, awaitPromise: true, returnByValue: true });
    if (reply.exceptionDetails) throw Error(reply.exceptionDetails.exception.description);
    return reply.result.value;
  }

  resize(width, height) {
    return this.send("Emulation.setDeviceMetricsOverride", { width, height, deviceScaleFactor: 1, mobile: false });
  }

  // `theme` is "light", "dark", or null for the page's own colors.
  forceColors(theme) {
    const features = [
      { name: "prefers-reduced-motion", value: "reduce" },
      { name: "forced-colors", value: theme ? "active" : "none" },
      { name: "prefers-color-scheme", value: theme ?? "light" },
    ];
    return this.send("Emulation.setEmulatedMedia", { features });
  }

  async choose(label) {
    const button = `button[aria-label="${label}"]`;
    await this.run(button => document.querySelector(button).click(), button);
    while (!(await this.run(button => document.querySelector(button).ariaPressed === "true", button))) await sleep(10);
  }

  boxes(selector) {
    return this.run(
      selector => [...document.querySelectorAll(selector)].map(found => found.getBoundingClientRect().toJSON()),
      selector,
    );
  }

  // Takes a picture of the window, as a function from a place to its red, green and blue.
  async picture() {
    await this.run(() => document.getAnimations().forEach(animation => animation.finish()));
    const { data } = await this.send("Page.captureScreenshot");
    const { width, pixels } = await this.run(async png => {
      const image = await createImageBitmap(new Blob([Uint8Array.from(atob(png), byte => byte.charCodeAt(0))]));
      const pen = new OffscreenCanvas(image.width, image.height).getContext("2d");
      pen.drawImage(image, 0, 0);
      const bytes = pen.getImageData(0, 0, image.width, image.height).data;
      return { width: image.width, pixels: btoa(new Uint8Array(bytes).reduce((text, byte) => text + String.fromCharCode(byte), "")) };
    }, data);

    const bytes = Buffer.from(pixels, "base64");
    return (x, y) => {
      const start = (Math.floor(y) * width + Math.floor(x)) * 4;
      return [...bytes.subarray(start, start + 3)];
    };
  }
}

async function serve(site) {
  const server = createServer((request, reply) => {
    const file = join(site, request.url === "/" ? "index.html" : request.url);
    if (!existsSync(file)) return reply.writeHead(404).end();
    reply.writeHead(200, { "content-type": types[extname(file)] ?? "text/plain" }).end(readFileSync(file));
  });

  await once(server.listen(0, "127.0.0.1"), "listening");
  return server;
}

function launch(profile) {
  const flags = [
    "--headless",
    "--remote-debugging-pipe",
    `--user-data-dir=${profile}`,
    "--enable-unsafe-webgpu",
    "--enable-features=Vulkan",
    "--use-vulkan=swiftshader",
    "--use-angle=swiftshader",
    "--use-webgpu-adapter=swiftshader",
  ];

  // This is the same setting as the page's other tests go by.
  if (process.env.STET_NO_BROWSER_SANDBOX === "1") flags.push("--no-sandbox");
  return spawn(process.env.CHROME_PATH ?? "chromium", flags, { stdio: ["ignore", "ignore", "ignore", "pipe", "pipe"] });
}

// Speaks the DevTools protocol, in which each message is JSON and ends with a zero byte.
function connect(browser) {
  const waiting = new Map();
  let lastId = 0;
  let unread = "";
  browser.stdio[4].setEncoding("utf8").on("data", text => {
    const messages = text.split("\0");
    messages[0] = unread + messages[0];
    unread = messages.pop();
    for (const message of messages.map(message => JSON.parse(message))) waiting.get(message.id)?.(message);
  });

  return (method, params = {}, sessionId) =>
    new Promise((resolve, reject) => {
      waiting.set(++lastId, ({ result, error }) => (error ? reject(Error(`${method}: ${error.message}`)) : resolve(result)));
      browser.stdio[3].write(JSON.stringify({ id: lastId, method, params, sessionId }) + "\0");
    });
}
