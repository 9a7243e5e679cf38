# A real SMTP listener on the loopback address, for the scripts beside this file.
import base64, contextlib, email, email.policy, socketserver, threading

PASSWORD = "hunter2"

# What the relay may do with a mail, and its last answer about it.
FATES = {"accepted": "250 queued", "no_mailbox": "550 no such user", "deferred": "451 try later",
         "rejected": "554 looks like spam", "hung_up": None}


class Session(socketserver.StreamRequestHandler):
    timeout = 30

    def reply(self, text):
        self.connection.sendall(text.encode() + b"\r\n")

    def handle(self):
        relay = self.server
        self.reply("220 ready")
        while line := self.rfile.readline().decode().strip():
            verb = line.split()[0]
            if verb == "EHLO":
                self.reply("250-hi\r\n" + ("250-STARTTLS\r\n" if relay.tls else "") + "250 AUTH PLAIN")
            elif verb == "STARTTLS":
                self.reply("220 go on")
                self.connection = relay.tls.wrap_socket(self.connection, server_side=True)
                self.rfile = self.connection.makefile("rb")
            elif verb == "AUTH":
                relay.logins += 1
                is_right = base64.b64decode(line.split()[2]) == f"\0depot\0{PASSWORD}".encode()
                self.reply("235 welcome" if is_right else "535 wrong password")
            elif verb == "RCPT":
                recipient = line[line.index("<") + 1:line.index(">")]
                relay.recipients.append(recipient)
                fate = relay.fates.get(recipient, "accepted")
                self.reply(FATES[fate] if fate == "no_mailbox" else "250 ok")
            elif verb == "DATA":
                self.reply("354 go on")
                data = bytearray()
                while (part := self.rfile.readline()) != b".\r\n":
                    if not part:  # The sender was killed.
                        return
                    data += part
                if fate == "hung_up":
                    return
                if fate == "accepted":
                    relay.mails.append(email.message_from_bytes(data, policy=email.policy.default))
                self.reply(FATES[fate])
            elif verb == "QUIT":
                return
            else:
                self.reply("250 ok")


@contextlib.contextmanager
def listening(tls=None, fates={}):
    with socketserver.TCPServer(("127.0.0.1", 0), Session) as relay:
        relay.tls, relay.mails, relay.logins = tls, [], 0
        relay.fates, relay.recipients = fates, []
        relay.address = f"localhost:{relay.server_address[1]}"
        threading.Thread(target=relay.serve_forever, args=[0.01], daemon=True).start()
        try:
            yield relay
        finally:
            relay.shutdown()
