#!/usr/bin/env python3
# Checks on a real disk that a save follows no link, whether that's the output or is in the output.
# Links and pipes that lead to an input are in kept_inputs.py.
import itertools
import os

from harness import (build_camera, expect_camera_saved, expect_exact_refusal, framex, scene, write,
                     write_earlier_results)

with scene('the output is a link') as top:
    sent = build_camera('sent.bin')
    write_earlier_results('pass')
    os.mkdir('empty')
    for link, target in [('alias', 'pass'), ('unused', 'empty'), ('dangling', 'nowhere')]:
        os.symlink(target, link)

    links = ['alias', 'alias/', 'unused', 'dangling']
    for link, options in itertools.product(links, [[], ['--replace']]):
        expect_exact_refusal(top, 3, f"couldn't create the folder {link}: it already exists",
                             'extract', sent, *options, '-o', link)

with scene('the output is a link to the folder that holds the recording') as top:
    os.mkdir('pass')
    os.symlink('pass', 'alias')
    expect_exact_refusal(top, 3, "couldn't create the folder alias: it already exists",
                         'extract', build_camera('pass/requests.csv'), '-o', 'alias')

with scene('requests.csv is a link') as top:
    write_earlier_results('pass')
    os.mkdir('linked')
    os.symlink('../pass/requests.csv', 'linked/requests.csv')
    message = "couldn't replace the folder linked: it has no file named requests.csv"
    expect_exact_refusal(top, 3, message,
                         'extract', build_camera('sent.bin'), '--replace', '-o', 'linked')

with scene('the earlier results hold a link to another folder'):
    write_earlier_results('pass')
    plan = write('kept/plan.txt', b'Keep this.')
    os.symlink('../kept', 'pass/plots')
    run = framex('extract', build_camera('sent.bin'), '--replace', '-o', 'pass/')
    expect_camera_saved(run, 'pass')
    assert plan.read_bytes() == b'Keep this.'
