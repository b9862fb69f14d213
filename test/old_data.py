#!/usr/bin/env python3
"""Checks that the server opens a folder that was saved before there were batches."""
import base64
import pathlib
import zlib

from harness import EVERYWHERE, Client, running_server

# That build wrote these after ADD a 0 0 0 1 7, ADD b 900 0 0 1 7, FREEZE b t1 and MOVE b 100 0.
FILES = {
    "state.0": """
        eNrj0qUIcAEAZQwK+w==
    """,
    "state.1": """
        eNrt1kuIHEUYwPGd3dXoaBRRY0pEB2XxEmT6Md09Pjea9YHPXNTbbM109WZ2e7vH7p414yuYxBeKqCgKEjEiikgu
        wRx8gKsg4sGbxHhJomIEEQ+KICJoTTRTs7MR4lX+P/ayX0199dVXNd1TLv8HVtXyvarv1f3KJXbFCjy/XPasqu96
        vlWvVCsTaxNV3JtmC5e1VBzn4+NjZx4LRJlS96l+6IxOlnbSXMb5ZWlHJTpy3kK7aCyoXt7o5iqsLKksb6dJxdZD
        6wZDYVetGCmXHcvy61XHC5zVS5dK7o63L7josS8+u/Ckn5/7sBee/MhH8odXJ986593DHz98ZWt2dnpz5Pgy0Bl8
        1VRO1Qut6dnRck8oTSvSLfBaoWo2HSt069OzI1s8oSx+NQoCp+64VTfwAhVOz56SqaV2f78nNN+W9cCuBfWgJaOa
        a3nTs2Ol0p8/TY4dtf2PS7/7cv7WFT2Sywd+uX1kw/3YbSurl8tLC3f9ywm19Jieof/uPP5Bhf0PHPvM1o4ovby9
        c+17Dy5/9aNcWYwY/2YwMlqUWHfnYGykOPH0u4OhG4/1S2z4dRC8XnaLLWkm1vuD0A2Zuqer8kK8uMnEWrHMt+il
        PnhoELslU0l3samydjKXi0PVwcCmRC4qcf+nZpGmitJMiTejQWhGRoXKRLbGfChvzyUyFgd3mYrboUqKdtETT+4Z
        BDduFb/tNf/1xKn7TdZOeq/OGuVDhW+RSaJisfyM+VTUzvT2prYNra1aaRKK0swgdN1SW4qpm00tKplrJ0pnX/v4
        IHhTofvUOLrdR1Jzcitug3jgUdOy4VsgfjeHPdPV+4zFke/N+nl3URy5yjQ1S2Ml3rnGTMlUJ+6JHS8NH3DeSZNc
        iXnLNCCS7birm//650PbLWTRzUUxZea2ZKIvmi533QYzd1HluZxT4ruThpun4lDMf20isWzqBj99vom0pN65+OQF
        U30rDZW44woTWGjrfr9vLs2N+uI2Y7WYi/feMIVmSub6wl70hJmYy3Yovr7aFNlOlmSsY8Erw52YV61C76Yhhg4r
        TRuxzPR+PvvBHImM9SJhrxGmiRLW5UNnpXoNfSuiuN0qxKHXTAXNNOyJp840FWzRCfQ3Wjz/rGmBrkkf8U1mLzNq
        saNv8jfPm0Tz/b0d+MUECrW1EPv2mTnNXtH/0k2vvEF5ob9NDb3lb3euvHRRO1Z5o5Bz4sjHg5HNZiTT11zfNP1u
        sJ2apdm1/rvBPEnHSmOnD6+gA4fXrsjcj5y1KmM/elo/qh8Txd/z9BvI9v1a3a7VbK/iVPS/geParuPU3KPvxsrE
        yFIX311pWdVmJKtRS3lOM/T8qqdcKfXz3q6FnrRa+h1r1W23VguCWsWqO97qd2qpJM/enq05uGtnlD+557e9p+4v
        6Qf8muE9lvoNsHVZNdutVuxq1T9emua5I2nEzomRROM6ket4vhtYrqcTBbqZq1/pOtXp26duXvv4dfpRdG1hDWeY
        KJd91/Udp+7aFbufZWLVD4DS+O7JbTvX+y9u+uChDb/uOFR9M7r/043NkerWh7q441a8e7I0M7Vt+ZmDuw5vlBub
        a3ZP/JNCru7T2HFa1y97uObJo6cQ2L6jf9lUrrId2yuPAQAAAAAAAAAAAAAAAAAAAAAAAAAAAAAAAAAAAAAAAAAA
        AAAAAAAAAAAAAAAAAAAAAAAAAAAAAAAAAAAAAAAAAAAAAAAAAAAAAAAAAAAAAAAAAAAAAAAAAAAAAAAAAAAAAMD/
        zF/zhqoT
    """,
    "state.end": """
        eNrjMjEyNzQwNTI1VjAyNjJTsFQwUjC0MDPnAgA6QwRw
    """,
}


def main():
    folder = pathlib.Path("data")
    folder.mkdir(mode=0o700)
    for name, packed in FILES.items():
        (folder / name).write_bytes(zlib.decompress(base64.b64decode(packed)))

    with running_server():
        client = Client()
        assert client.ask(f"WATCH {EVERYWHERE}") == ["OK 4"]
        assert client.read_step() == [
            "STEP 4",
            "CELL a 0 0 0 1 7",
            "CELL b 900 0 0 1 7 frozen ann t1",
            "PROPOSAL 4 ann b 100 0 0 1 7",
            "CLASH 7 b a",
            "RENUMBER a 0",
            "END",
        ]
        assert client.ask("ACCEPT 4") == ["OK 5"]

    with running_server():
        assert Client().ask("SHOW b") == ["CELL b 100 0 0 1 7 frozen ann t1", "NEIGHBOR a 0", "OK 5"]


main()
