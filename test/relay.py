#!/usr/bin/env python3
# Has the built program mail the example's faults to a real SMTP listener on the loopback address.
import base64, email, email.policy, os, pathlib, socketserver, ssl, subprocess, threading

EXAMPLE = pathlib.Path(__file__).resolve().parent.parent / "example"
PASSWORD = "hunter2"


class Session(socketserver.StreamRequestHandler):
    timeout = 30

    def reply(self, text):
        self.connection.sendall(text.encode() + b"\r\n")

    def handle(self):
        relay = self.server
        self.reply("220 ready")
        while line := self.rfile.readline().decode().strip():
            verb = line.split()[0]
            if verb == "EHLO":
                self.reply("250-hi\r\n" + ("250-STARTTLS\r\n" if relay.tls else "") + "250 AUTH PLAIN")
            elif verb == "STARTTLS":
                self.reply("220 go on")
                self.connection = relay.tls.wrap_socket(self.connection, server_side=True)
                self.rfile = self.connection.makefile("rb")
            elif verb == "AUTH":
                relay.logins += 1
                is_right = base64.b64decode(line.split()[2]) == f"\0depot\0{PASSWORD}".encode()
                self.reply("235 welcome" if is_right else "535 wrong password")
            elif verb == "DATA":
                self.reply("354 go on")
                data = b"".join(iter(self.rfile.readline, b".\r\n"))
                relay.mails.append(email.message_from_bytes(data, policy=email.policy.default))
                self.reply("250 queued")
            elif verb == "QUIT":
                return
            else:
                self.reply("250 ok")


def run(command, *options, **settings):
    files = ["--signals", EXAMPLE / "signals.txt", "--fleet", EXAMPLE / "fleet.txt"]
    return subprocess.run(
        [os.environ["PROGRAM"], command, *files, *options, EXAMPLE / "truck-12.log", "truck-15.log"],
        env={**os.environ, **settings}, capture_output=True, encoding="utf-8", timeout=60)


def send(*options, tls=None, **settings):
    with socketserver.TCPServer(("127.0.0.1", 0), Session) as relay:
        relay.tls, relay.mails, relay.logins = tls, [], 0
        threading.Thread(target=relay.serve_forever, daemon=True).start()
        address = f"localhost:{relay.server_address[1]}"
        result = run("send", "--from", "depot@example.com", *options, SMTP=address, **settings)
        relay.shutdown()
    return result, relay


def as_previewed(mails):
    text = "".join(f"To: {m['to']}\nSubject: {m['subject']}\n\n{m.get_content()}\n" for m in mails)
    return text.replace("\r\n", "\n")


log = (EXAMPLE / "truck-12.log").read_text()
pathlib.Path("truck-15.log").write_text(log.replace("TRUCK-12", "TRUCK-15"))
preview = run("preview").stdout
assert preview.count("peak:  112 °C") == 2, preview

# What arrives is what the preview showed.
result, relay = send("--no-tls")
assert result.returncode == 0 and as_previewed(relay.mails) == preview, result

# Without that option, a relay that has no TLS gets neither the login nor a mail.
result, relay = send(SMTP_LOGIN=f"depot:{PASSWORD}@localhost")
assert (result.returncode, relay.mails, relay.logins) == (1, [], 0), result
assert result.stderr.count("the relay doesn't offer TLS") == 2, result

subprocess.run(
    "openssl req -x509 -newkey ec -pkeyopt ec_paramgen_curve:P-256 -nodes -days 2 -subj /CN=localhost"
    " -addext subjectAltName=DNS:localhost -addext basicConstraints=CA:false"
    " -keyout key.pem -out certificate.pem".split(), check=True, capture_output=True)
tls = ssl.SSLContext(ssl.PROTOCOL_TLS_SERVER)
tls.load_cert_chain("certificate.pem", "key.pem")
roots = os.path.abspath("certificate.pem")

result, relay = send(tls=tls, SSL_CERT_FILE=roots, SMTP_LOGIN=f"depot:{PASSWORD}@localhost")
assert result.returncode == 0 and as_previewed(relay.mails) == preview, result
assert relay.logins == 1

# A wrong password is tried once, and not once for each mechanic.
result, relay = send(tls=tls, SSL_CERT_FILE=roots, SMTP_LOGIN="depot:wrong@localhost")
assert (result.returncode, relay.mails, relay.logins) == (1, [], 1), result
assert result.stderr.count("the relay answered 535") == 2, result
