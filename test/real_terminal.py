# Runs the built program on a real terminal, for the scripts beside this file.
import fcntl
import os
import pty
import struct
import subprocess
import termios


class Terminal:
    # The size is (columns, rows). Without one, the terminal doesn't know its size.
    def __init__(self, size=None):
        self.screen, self.program_side = pty.openpty()
        if size:
            columns, rows = size
            window = struct.pack("HHHH", rows, columns, 0, 0)
            fcntl.ioctl(self.program_side, termios.TIOCSWINSZ, window)

    # Starts the program with the named streams on this terminal. Other settings go to Popen.
    def start(self, arguments, streams=("stdout",), has_color=True, **settings):
        env = {"TERM": "xterm-256color"}
        if not has_color:
            env["NO_COLOR"] = "1"
        settings.update({stream: self.program_side for stream in streams})
        program = subprocess.Popen([os.environ["PROGRAM"], *arguments], env=env, **settings)
        os.close(self.program_side)
        return program

    def type(self, keys):
        os.write(self.screen, keys)

    # Returns what the program prints next, which is nothing once it has ended.
    def read(self):
        try:
            return os.read(self.screen, 1 << 16)
        except OSError:  # This is how Linux says that the program has closed its side.
            return b""

    # Yields the rest of what's printed, a chunk at a time, and then closes the terminal.
    def drain(self):
        while chunk := self.read():
            yield chunk
        os.close(self.screen)
