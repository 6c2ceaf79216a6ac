#!/bin/sh
exec hosts/cpp/run.sh wrong_rows
