# Stands in for both billing and review on port 8080 for a minute, and prints what they're sent.
import http.server
import json
import threading


class Services(http.server.BaseHTTPRequestHandler):
    def do_POST(self):
        passage = json.loads(self.rfile.read(int(self.headers["Content-Length"])))
        if self.path == "/bills":
            print(f"bill   {passage['id']}: {passage['plate']}, {passage['axles']} axles")
        else:
            print(f"review {passage['id']}: {passage['reason']}, {len(passage['candidates'])} candidate(s)")
        self.send_response(204)
        self.end_headers()

    def log_message(self, *_):
        pass


server = http.server.HTTPServer(("127.0.0.1", 8080), Services)
threading.Thread(target=server.serve_forever, daemon=True).start()
threading.Event().wait(60)
