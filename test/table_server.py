"""A server of tables for the scripts beside this file."""
import http.server
import threading


def serve(table_of):
    """Serves tables until the script ends, and returns their address.

    `table_of` is given a release, and returns its table's bytes, or None if that's missing.
    """

    class Tables(http.server.BaseHTTPRequestHandler):
        def do_GET(self):
            body = table_of(int(self.path[1:].removesuffix(".json"))) or b""
            self.send_response(200 if body else 404)
            self.send_header("content-length", str(len(body)))
            self.end_headers()
            self.wfile.write(body)

        def log_message(self, *_):
            pass

    class Server(http.server.ThreadingHTTPServer):
        request_queue_size = 64  # With the default, some of eight connections wait a second.

    server = Server(("127.0.0.1", 0), Tables)
    threading.Thread(target=server.serve_forever, daemon=True).start()
    return f"http://127.0.0.1:{server.server_port}"
