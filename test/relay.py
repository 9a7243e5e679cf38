#!/usr/bin/env python3
# Has the built program mail the example's faults to a real SMTP listener on the loopback address.
import base64, email, email.policy, itertools, os, pathlib, socketserver, ssl, subprocess, threading

EXAMPLE = pathlib.Path(__file__).resolve().parent.parent / "example"
PASSWORD = "hunter2"

# What the relay may do with a mail, and its last answer about it.
FATES = {"accepted": "250 queued", "no_mailbox": "550 no such user", "deferred": "451 try later",
         "rejected": "554 looks like spam", "hung_up": None}


class Session(socketserver.StreamRequestHandler):
    timeout = 30

    def reply(self, text):
        self.connection.sendall(text.encode() + b"\r\n")

    def handle(self):
        relay = self.server
        self.reply("220 ready")
        while line := self.rfile.readline().decode().strip():
            verb = line.split()[0]
            if verb == "EHLO":
                self.reply("250-hi\r\n" + ("250-STARTTLS\r\n" if relay.tls else "") + "250 AUTH PLAIN")
            elif verb == "STARTTLS":
                self.reply("220 go on")
                self.connection = relay.tls.wrap_socket(self.connection, server_side=True)
                self.rfile = self.connection.makefile("rb")
            elif verb == "AUTH":
                relay.logins += 1
                is_right = base64.b64decode(line.split()[2]) == f"\0depot\0{PASSWORD}".encode()
                self.reply("235 welcome" if is_right else "535 wrong password")
            elif verb == "RCPT":
                recipient = line[line.index("<") + 1:line.index(">")]
                relay.recipients.append(recipient)
                fate = relay.fates.get(recipient, "accepted")
                self.reply(FATES[fate] if fate == "no_mailbox" else "250 ok")
            elif verb == "DATA":
                self.reply("354 go on")
                data = b"".join(iter(self.rfile.readline, b".\r\n"))
                if fate == "hung_up":
                    return
                if fate == "accepted":
                    relay.mails.append(email.message_from_bytes(data, policy=email.policy.default))
                self.reply(FATES[fate])
            elif verb == "QUIT":
                return
            else:
                self.reply("250 ok")


def run(command, *options, **settings):
    files = ["--signals", EXAMPLE / "signals.txt", "--fleet", EXAMPLE / "fleet.txt"]
    return subprocess.run(
        [os.environ["PROGRAM"], command, *files, *options, EXAMPLE / "truck-12.log", "truck-15.log"],
        env={**os.environ, **settings}, capture_output=True, encoding="utf-8", timeout=60)


def send(*options, tls=None, fates={}, **settings):
    with socketserver.TCPServer(("127.0.0.1", 0), Session) as relay:
        relay.tls, relay.mails, relay.logins = tls, [], 0
        relay.fates, relay.recipients = fates, []
        threading.Thread(target=relay.serve_forever, args=[0.01], daemon=True).start()
        address = f"localhost:{relay.server_address[1]}"
        result = run("send", "--from", "depot@example.com", *options, SMTP=address, **settings)
        relay.shutdown()
    return result, relay


def as_previewed(mails):
    text = "".join(f"To: {m['to']}\nSubject: {m['subject']}\n\n{m.get_content()}\n" for m in mails)
    return text.replace("\r\n", "\n")


log = (EXAMPLE / "truck-12.log").read_text()
pathlib.Path("truck-15.log").write_text(log.replace("TRUCK-12", "TRUCK-15"))
preview = run("preview").stdout
assert preview.count("peak:  112 °C") == 2, preview

# What arrives is what the preview showed.
result, relay = send("--no-tls")
assert result.returncode == 0 and as_previewed(relay.mails) == preview, result

# Whatever becomes of each mail, it's tried once, and reported once as what it was.
vehicles = {"ann@example.com": "TRUCK-12", "bo@example.com": "TRUCK-15"}
for pair in itertools.product(FATES, repeat=2):
    fates = dict(zip(vehicles, pair))
    stdout = stderr = ""
    for mechanic, fate in fates.items():
        vehicle = vehicles[mechanic]
        if fate == "accepted":
            stdout += f"Mailed {mechanic}: 2 sustained faults on {vehicle}\n"
        elif fate == "hung_up":
            stderr += (f"faultmail: {mechanic} may not have been mailed about {vehicle}: "
                       "the relay didn't confirm it\n")
        else:
            stderr += (f"faultmail: {mechanic} wasn't mailed about {vehicle}: "
                       f"the relay answered {FATES[fate]}\n")
    result, relay = send("--no-tls", fates=fates)
    assert (result.stdout, result.stderr) == (stdout, stderr), (fates, result)
    assert result.returncode == (0 if pair == ("accepted", "accepted") else 1), (fates, result)
    assert relay.recipients == list(vehicles), (fates, relay.recipients)
    assert [mail["to"] for mail in relay.mails] == [m for m in fates if fates[m] == "accepted"], fates

# Without that option, a relay that has no TLS gets neither the login nor a mail.
result, relay = send(SMTP_LOGIN=f"depot:{PASSWORD}@localhost")
assert (result.returncode, relay.mails, relay.logins) == (1, [], 0), result
assert result.stderr.count("the relay doesn't offer TLS") == 2, result

subprocess.run(
    "openssl req -x509 -newkey ec -pkeyopt ec_paramgen_curve:P-256 -nodes -days 2 -subj /CN=localhost"
    " -addext subjectAltName=DNS:localhost -addext basicConstraints=CA:false"
    " -keyout key.pem -out certificate.pem".split(), check=True, capture_output=True)
tls = ssl.SSLContext(ssl.PROTOCOL_TLS_SERVER)
tls.load_cert_chain("certificate.pem", "key.pem")
roots = os.path.abspath("certificate.pem")

result, relay = send(tls=tls, SSL_CERT_FILE=roots, SMTP_LOGIN=f"depot:{PASSWORD}@localhost")
assert result.returncode == 0 and as_previewed(relay.mails) == preview, result
assert relay.logins == 1

# A wrong password is tried once, and not once for each mechanic.
result, relay = send(tls=tls, SSL_CERT_FILE=roots, SMTP_LOGIN="depot:wrong@localhost")
assert (result.returncode, relay.mails, relay.logins) == (1, [], 1), result
assert result.stderr.count("the relay answered 535") == 2, result
