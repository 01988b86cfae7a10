"""What the Python scripts share: a server at $URL, and ways to run the built program, $PROGRAM."""
import os
import socketserver
import subprocess
import threading


def file_response(body, etag="1"):
    return f"HTTP/1.1 200 OK\r\nETag: {etag}\r\nContent-Length: {len(body)}\r\n\r\n".encode() + body


class Handler(socketserver.StreamRequestHandler):
    def handle(self):
        try:
            for line in self.rfile:
                if line.startswith(b"GET "):
                    path = line.split()[1].decode()
                elif line == b"\r\n":
                    self.server.respond(path, self.wfile.write)
        except ConnectionError:
            pass  # The program hangs up once it has a file, or has given up on it.


class Server(socketserver.ThreadingTCPServer):
    """Calls respond(path, send) for each call, and leaves it to the program to hang up."""

    allow_reuse_address = daemon_threads = True

    def __init__(self, respond):
        super().__init__(("127.0.0.1", int(os.environ["PORT"])), Handler)
        self.respond = respond
        threading.Thread(target=self.serve_forever, daemon=True).start()

    def stop_listening(self):
        """It goes on answering on any connection that's open."""
        self.shutdown()
        self.server_close()


def start(*arguments, folder=""):
    """Starts the program. A folder, such as "/line-2", says where on the server its files are."""
    return subprocess.Popen(
        [os.environ["PROGRAM"], *arguments],
        env={**os.environ, "LIMITS_URL": os.environ["URL"] + folder},
        stdin=subprocess.PIPE,
        stdout=subprocess.PIPE,
        stderr=subprocess.PIPE,
        text=True,
    )


def finish(program, requests="", seconds=60):
    """Gives it the rest of its input, and returns its exit code, output and errors."""
    try:
        output, errors = program.communicate(requests, timeout=seconds)
    finally:
        program.kill()
    return program.returncode, output, errors


def check(actual, expected):
    assert actual == expected, repr(actual)[:500]
