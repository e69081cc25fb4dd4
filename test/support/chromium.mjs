// Serves the built site on the loopback address, and drives it in Chromium.
import { spawn } from 'node:child_process'
import { EventEmitter, once } from 'node:events'
import { mkdtemp, readFile, rm } from 'node:fs/promises'
import { createServer } from 'node:http'
import { tmpdir } from 'node:os'
import { join } from 'node:path'

const longestRunMs = 10 * 60 * 1000

export async function withPage(site, use) {
  const server = await serve(site)
  const profile = await mkdtemp(join(tmpdir(), 'subtitles-'))
  const flags = ['--headless', '--no-sandbox', '--remote-debugging-pipe', '--window-size=1280,900']
  const browser = spawn(
    process.env.CHROME ?? process.env.CHROME_PATH ?? 'chromium',
    [...flags, `--user-data-dir=${profile}`],
    { stdio: ['ignore', 'ignore', 'ignore', 'pipe', 'pipe'], timeout: longestRunMs },
  )

  const closed = once(browser, 'close')
  try {
    await use(await openTab(connect(browser), `http://127.0.0.1:${server.address().port}`))
  } finally {
    browser.kill()
    await closed
    server.close()
    await rm(profile, { recursive: true, maxRetries: 5 })
  }
}

async function serve(site) {
  const server = createServer(async (request, response) => {
    const path = request.url === '/' ? '/index.html' : request.url
    const body = await readFile(join(site, path)).catch(() => null)
    const type = path.endsWith('.js') ? 'text/javascript' : 'text/html'
    response.writeHead(body ? 200 : 404, { 'content-type': type }).end(body)
  })

  await once(server.listen(0, '127.0.0.1'), 'listening')
  return server
}

// Speaks the DevTools protocol. `call` waits for a call's result, and `next` for an event.
function connect(browser) {
  const [, , , requests, replies] = browser.stdio
  const heard = new EventEmitter()
  let lastId = 0, unread = ''
  replies.setEncoding('utf8').on('data', chunk => {
    const messages = (unread + chunk).split('\0')
    unread = messages.pop()
    for (const message of messages.map(text => JSON.parse(text))) {
      heard.emit(message.method ?? `${message.id}`, message)
    }
  })

  // Whatever is still waiting then fails.
  replies.on('close', () => heard.listenerCount('error') && heard.emit('error', Error('no Chromium')))

  const next = event => once(heard, event)
  async function call(method, params, sessionId) {
    requests.write(JSON.stringify({ id: ++lastId, method, params, sessionId }) + '\0')
    const [{ result, error }] = await next(`${lastId}`)
    if (error) throw Error(error.message)
    return result
  }

  return { call, next }
}

async function openTab({ call, next }, origin) {
  const { targetId } = await call('Target.createTarget', { url: 'about:blank' })
  const { sessionId } = await call('Target.attachToTarget', { targetId, flatten: true })
  const send = (method, params) => call(method, params, sessionId)
  const load = (method, params) => Promise.all([next('Page.loadEventFired'), send(method, params)])
  await send('Page.enable')

  async function run(code, argument) {
    const expression = `(${code})(${JSON.stringify(argument)})`
    const reply = await send('Runtime.evaluate', { expression, awaitPromise: true, returnByValue: true })
    if (reply.exceptionDetails) throw Error(reply.result.description)
    return reply.result.value
  }

  const nextDraw = () => run(() => new Promise(done => requestAnimationFrame(() => setTimeout(done))))
  const script = () => run(() => document.querySelector('#script')?.value)

  async function drawnWhen(isReady) {
    while (!await isReady()) await new Promise(done => setTimeout(done, 20))
    await nextDraw()
    await nextDraw()
  }

  async function secondsUsed() {
    const { processInfo } = await call('SystemInfo.getProcessInfo')
    const renderers = processInfo.filter(each => each.type === 'renderer')
    return new Map(renderers.map(each => [each.id, each.cpuTime]))
  }

  return {
    script,
    has: selector => run(wanted => document.querySelector(wanted) !== null, selector),

    async visitAfresh() {
      await load('Page.navigate', { url: 'about:blank' })
      await send('Storage.clearDataForOrigin', { origin, storageTypes: 'all' })
      await load('Page.navigate', { url: origin })
      await drawnWhen(script)
    },

    async reload() {
      await load('Page.reload')
      await drawnWhen(script)
    },

    async open(project) {
      await run(text => {
        const chosen = new DataTransfer(), input = document.querySelector('input[type=file]')
        chosen.items.add(new File([text], 'project.json'))
        input.files = chosen.files
        input.dispatchEvent(new Event('change', { bubbles: true }))
      }, JSON.stringify(project))
      await drawnWhen(async () => await script() === project.script)
    },

    async putCaret(position) {
      await run(at => {
        const field = document.querySelector('#script')
        field.setSelectionRange(at, at)
        field.focus()
      }, position)
      await drawnWhen(script)
    },

    async type(text) {
      await send('Input.insertText', { text })
      await drawnWhen(script)
    },

    // The processor's milliseconds that the page takes over a step.
    async time(step) {
      const before = await secondsUsed()
      await step()
      let seconds = 0
      for (const [id, used] of await secondsUsed()) seconds += used - (before.get(id) ?? 0)
      return Math.round(1000 * seconds)
    },
  }
}
