#!/bin/sh
# Runs the built program, $PROGRAM, on real folders whose links aim at this computer.
set -eu

mkdir -p system/data system/tmp system/var data scratch outside
ln -s "$PWD/outside" system/var/absolute
ln -s ../../outside system/var/relative
ln -s /data system/var/keep
ln -s /data/odd "system/var/$(printf '\377')"
mkfifo data/pipe
touch outside/file

printf 'read /var/absolute/file\nread /var/relative/file\nsurvive /var/keep/a\n' > needs
printf 'erase /var/\377\nwrite /data/pipe\n' >> needs

cat > expected <<END
FAIL  read /var/absolute/file
FAIL  read /var/relative/file
ok    survive /var/keep/a -> /data/a (persistent)
FAIL  erase /var/\\xff
FAIL  write /data/pipe
5 needs, 4 failed, 0 hidden entries
END

list_staging() { find system data scratch outside -printf '%p %y %s %T@ %C@\n' | sort; }

list_staging > before
code=0
"$PROGRAM" --system system / --persistent data /data --scratch scratch /tmp needs > out || code=$?
[ "$code" = 1 ]
grep '^[^ ]' out | diff expected -
grep -qF 'link /var/\xff (system) -> /data/odd' out
grep -qF 'ends at /outside (system)' out
list_staging | diff before -

# Steps make nothing on this computer, wherever their links lead.
cat > steps <<END
link /tmp/out '$PWD/outside'
copy /data/var /var
folder '/data/$PWD/outside/new'
file /tmp/out/new
END
code=0
"$PROGRAM" --system system / --persistent data /data --scratch scratch /tmp --startup steps needs > out || code=$?
[ "$code" = 1 ]
grep -qxF 'FAIL  steps:4: file /tmp/out/new' out
list_staging | diff before -

# Only a need's own path is refused for a wildcard.
mkdir -p 'root*/what?' 'area?'
ln -s '/what?/*' 'root*/link'
touch 'area?/*'
echo 'read /link' > 'needs?'
"$PROGRAM" --system 'root*' / --persistent 'area?' '/what?' 'needs?' > out
grep -qxF 'ok    read /link -> /what?/* (persistent)' out

# A report that's lost mustn't look like a pass.
echo 'read /' > needs
code=0
"$PROGRAM" --system data / needs > /dev/full 2> errors || code=$?
[ "$code" = 2 ]
grep -qF 'the report is incomplete' errors
