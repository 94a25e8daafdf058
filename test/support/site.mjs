// Serves a built site on the loopback address.
import { once } from "node:events"
import { readFileSync } from "node:fs"
import { createServer } from "node:http"
import { extname, join } from "node:path"

const types = { ".html": "text/html", ".css": "text/css", ".js": "text/javascript" }

export async function serve(folder) {
  const server = createServer((request, response) => {
    const path = new URL(request.url, origin).pathname.replace(/^\/$/, "/index.html")
    try {
      const body = readFileSync(join(folder, path))
      response.writeHead(200, { "content-type": types[extname(path)] ?? "" }).end(body)
    } catch {
      response.writeHead(404).end()
    }
  })

  await once(server.listen(0, "127.0.0.1"), "listening")
  const origin = `http://127.0.0.1:${server.address().port}`
  return { origin, close: () => server.close() }
}
