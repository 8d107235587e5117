"""A mail relay for the scripts beside this file, which can refuse mail or keep it waiting."""
import email
import email.policy
import re
import socketserver
import threading
import time
from collections import defaultdict
from contextlib import contextmanager, suppress


@contextmanager
def mail_relay():
    with Relay() as relay:
        threading.Thread(target=relay.serve_forever, daemon=True).start()
        yield relay
        relay.shutdown()


def wait_until(is_true, seconds=120):
    deadline = time.monotonic() + seconds
    while not is_true():
        assert time.monotonic() < deadline, "it didn't happen in time"
        time.sleep(0.01)


class Relay(socketserver.ThreadingTCPServer):
    daemon_threads, request_queue_size = True, 64

    def __init__(self):
        super().__init__(("127.0.0.1", 0), Conversation)
        self.inboxes = defaultdict(list)

        # This is asked at the steps "RCPT" and ".", and may take its time. None accepts the mail.
        self.objection = lambda address, step: None
        self.settings = {
            "SMTP": f"127.0.0.1:{self.server_address[1]}",
            "MAIL_FROM": "app@example.com",
            "SITE_URL": "https://app.example",
        }

    def code_for(self, screen, address):
        """Waits for a mail with a link to this screen, and returns the link's code."""
        def codes():
            return re.findall(rf"/{screen}#(\S+)", "".join(self.inboxes[address]))

        wait_until(codes)
        return codes()[-1]


class Conversation(socketserver.StreamRequestHandler):
    def handle(self):
        with suppress(ConnectionError):
            self.reply("220 ready")
            for line in self.rfile:
                if line.startswith(b"RCPT"):
                    address = re.search("<(.*)>", line.decode())[1]
                    self.reply(self.server.objection(address, "RCPT") or "250 ok")
                elif line.startswith(b"DATA"):
                    self.reply("354 go on")
                    self.receive(address)
                else:
                    self.reply("250 ok")

    def receive(self, address):
        content = b""
        while (line := self.rfile.readline()) != b".\r\n":
            if not line:
                return
            content += line.removeprefix(b".")

        objection = self.server.objection(address, ".")
        if not objection:
            message = email.message_from_bytes(content, policy=email.policy.default)
            self.server.inboxes[address].append(message.get_content())
        self.reply(objection or "250 ok")

    def reply(self, text):
        self.wfile.write(f"{text}\r\n".encode())
