#!/bin/sh
exec hosts/cpp/run.sh workstation tests
