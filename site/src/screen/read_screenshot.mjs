#!/usr/bin/env node
// Answers the Screenshots port in camera.tests. A test can save a screenshot, but its sandbox
// won't let it read one back. This only decodes the picture, and judges nothing.
import { readFileSync } from 'node:fs'
import { createInterface } from 'node:readline'
import { inflateSync } from 'node:zlib'

const channels = 3

function paeth(left, up, corner) {
  const [toLeft, toUp, toCorner] = [up - corner, left - corner, left + up - 2 * corner].map(Math.abs)
  return toLeft <= toUp && toLeft <= toCorner ? left : toUp <= toCorner ? up : corner
}

// A PNG stores each byte as its difference from one of these guesses.
const guesses = [() => 0, left => left, (_, up) => up, (left, up) => (left + up) >> 1, paeth]

// Returns the first `count` rows of the picture.
function decodeRows(png, count) {
  const [width, height] = [png.readUInt32BE(16), png.readUInt32BE(20)]
  if (png.toString('hex', 24, 29) !== '0802000000') throw new Error('it isn’t a plain RGB picture')
  if (count > height) throw new Error('that reaches below the picture')

  const chunks = []
  for (let at = 8; at < png.length; at += png.readUInt32BE(at) + 12) {
    if (png.toString('ascii', at + 4, at + 8) !== 'IDAT') continue
    chunks.push(png.subarray(at + 8, at + 8 + png.readUInt32BE(at)))
  }

  const bytes = inflateSync(Buffer.concat(chunks))
  const stride = 1 + width * channels
  const rows = []
  for (let y = 0; y < count; y++) {
    const guess = guesses[bytes[y * stride]]
    const row = bytes.subarray(y * stride + 1, (y + 1) * stride)
    const above = rows[y - 1] ?? Buffer.alloc(row.length)
    for (let at = 0; at < row.length; at++) {
      const back = at - channels
      row[at] += back < 0 ? guess(0, above[at], 0) : guess(row[back], above[at], above[back])
    }
    rows.push(row)
  }
  return rows
}

function crop(name, left, top, width, height) {
  const rows = decodeRows(readFileSync(`tmp/screenshots/${name}.png`), top + height).slice(top)
  const pixels = Buffer.concat(rows.map(row => row.subarray(left * channels, (left + width) * channels)))
  if (pixels.length !== width * height * channels) throw new Error('that reaches outside the picture')
  return pixels.toString('base64')
}

for await (const line of createInterface({ input: process.stdin })) {
  const call = JSON.parse(line)
  try {
    console.log(JSON.stringify({ ok: 'reset' in call ? null : crop(...call.args) }))
  } catch (error) {
    console.log(JSON.stringify({ stop: `Couldn’t read the screenshot: ${error.message}` }))
  }
}
