#!/usr/bin/env node
// However early a time is, opening the project, reloading it and typing a letter each take at most
// three times as long as with the right time. It counts the processor's time and not the clock's,
// so a busy machine makes little difference.
import { withPage } from './support/chromium.mjs'

const mostTimesAsLong = 3

const talk = [
  'ANN: Where were you on the night of the storm?',
  'BO: I was at home with my mother and the dog.',
]

const alternating = (lines, count) => Array.from({ length: count }, (_, i) => lines[i % 2])
const cutsEvery = (frames, count) => Array.from({ length: count }, (_, i) => frames * (i + 1))

// Each feature's first end is the right one. The others go from too fast, through a frame for
// each subtitle and one fewer than that, to a single frame in all.
const features = [
  {
    name: '2,000 speeches',
    dialogue: alternating(talk, 2000).join('\n'),
    cuts: cutsEvery(72, 1600),
    ends: ['1:20:00', '40:00', '2000', '1999', '1:20', '1'],
  },
  {
    name: '1,000 speeches',
    dialogue: alternating(talk, 1000).join('\n'),
    cuts: cutsEvery(72, 800),
    ends: ['0:40:00', '0:40'],
  },
  {
    name: 'one paragraph with a cut on every frame',
    dialogue: alternating(talk.map(line => line.split(': ')[1]), 1000).join(' '),
    cuts: cutsEvery(1, 800),
    ends: ['0:45:00', '0:45', '0:20'],
  },
  {
    name: 'speeches after a long run with no spaces',
    dialogue: ['A'.padEnd(10000, 'a'), ...alternating(talk, 1000)].join('\n'),
    cuts: [],
    ends: ['1:00:00', '20:00', '0:40'],
  },
]

async function measure(page, { dialogue, cuts }, end) {
  const script = `[0] ${dialogue} [${end}]`
  await page.visitAfresh()
  const times = {
    opening: await page.time(() => page.open({ script, cuts: cuts.join(' ') })),
    reloading: await page.time(() => page.reload()),
  }

  await page.putCaret(script.indexOf('storm'))
  times.typing = await page.time(() => page.type('x'))
  if (await page.script() !== script.replace('storm', 'xstorm')) throw Error('the script was lost')
  return times
}

await withPage(process.env.SITE, async page => {
  for (const feature of features) {
    const [right, ...early] = feature.ends
    const usual = await measure(page, feature, right)
    for (const end of early) {
      const times = await measure(page, feature, end)
      if (!await page.has('.rushed')) throw Error(`the passage up to [${end}] isn't marked`)
      for (const [step, ms] of Object.entries(times)) {
        const isSlow = ms > mostTimesAsLong * usual[step]
        const verdict = isSlow ? 'TOO SLOW' : 'ok'
        console.log(`${verdict}: ${feature.name}, [${end}], ${step}: ${ms} ms, for ${usual[step]}`)
        if (isSlow) process.exitCode = 1
      }
    }
  }
})
