"""A clerk for the scripts, who runs the built program, $PROGRAM, on a pseudo-terminal."""
import codecs
import fcntl
import os
import pty
import re
import select
import struct
import subprocess
import termios
import time

END_OF_FRAME = "\x1b[?2026l"


class Clerk:
    def __init__(self, folder):
        self.keyboard, terminal = pty.openpty()
        fcntl.ioctl(terminal, termios.TIOCSWINSZ, struct.pack("4H", 24, 80, 0, 0))
        self.process = subprocess.Popen([os.environ["PROGRAM"], folder], stdin=terminal, stdout=terminal)
        os.close(terminal)
        self.decoder, self.output = codecs.getincrementaldecoder("utf-8")(), ""
        self.cells, self.row, self.column = [[" "] * 80 for _ in range(24)], 0, 0

    def read_frame(self):
        """Plays the next frame on the cells. It only uses cursor moves, erased rows and colors."""
        while END_OF_FRAME not in self.output:
            assert select.select([self.keyboard], [], [], 60)[0], self.screen()
            self.output += self.decoder.decode(os.read(self.keyboard, 65536))
        frame, self.output = self.output.split(END_OF_FRAME, 1)
        for numbers, command, char in re.findall(r"\x1b\[([0-?]*)[ -/]*([@-~])|([^\x00-\x1f])", frame):
            if command == "H" and numbers:
                self.row, self.column = (int(number) - 1 for number in numbers.split(";"))
            elif command == "K":
                start = 0 if numbers == "2" else self.column
                self.cells[self.row][start:] = [" "] * (80 - start)
            elif char:
                self.cells[self.row][min(self.column, 79)] = char
                self.column += 1

    def screen(self):
        return "\n".join("".join(row) for row in self.cells)

    def press(self, keys):
        os.write(self.keyboard, keys.encode())

    def wait_for(self, *texts):
        """Returns the first of the texts that's on the screen."""
        while not (found := [text for text in texts if text in self.screen()]):
            self.read_frame()
        return found[0]

    def step(self, title, keys, text):
        start = time.monotonic()
        self.press(keys)
        self.wait_for(text)
        if title:
            print(f"{title}: {time.monotonic() - start:.2f} s")

    def quit(self):
        self.press("\x11y")
        try:
            while os.read(self.keyboard, 65536):
                pass
        except OSError:
            pass  # On Linux, this is how a read says that the program has closed the terminal.
        assert self.process.wait() == 0
