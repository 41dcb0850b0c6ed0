"""Plays the example's two outside services for a minute. Names that begin with "evil" are malicious."""
import http.server
import json
import threading
import time


class Services(http.server.BaseHTTPRequestHandler):
    def do_GET(self):
        _, service, _, value = self.path.split("/")
        time.sleep(2 if service == "thorough" else 0.1)
        body = json.dumps({"verdict": "malicious" if value.startswith("evil") else "harmless"}).encode()
        self.send_response(200)
        self.send_header("Content-Length", str(len(body)))
        self.end_headers()
        self.wfile.write(body)


server = http.server.ThreadingHTTPServer(("127.0.0.1", 8471), Services)
threading.Thread(target=server.serve_forever, daemon=True).start()
time.sleep(60)
