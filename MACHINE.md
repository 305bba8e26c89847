# The invented machine

## Machine files

A machine file lists what's there when a run starts. A later line or file replaces a file or a server of the same name, and folders are made as they're needed.

    folder /tmp
    file /etc/motd "hello\n"
    server 10.0.0.7:443 "what it replies"

    program /bin/cat          # prints the start of the file that its argument names
      sys open, r1, READ
      jlt r0, 0, failed
      sys read, r0, buffer, 64
      sys write, 1, buffer, r0
      sys exit, 0
    failed:
      sys exit, 1
    buffer: space 64
    end

A string may have `\n`, `\t`, `\\`, `\"` and `\xFF`. Write a path as a string if it has a space, a `#` or anything but ASCII. An unquoted path that runs into a `#` is an error, so leave a space before a comment.

## Processes

A process has 64 KiB of little-endian memory and sixteen 32-bit registers, `r0` to `r15`, of which the last is also called `sp`. A program is loaded and started at address 0. It gets one argument, a string at the top of the stack that `r1` points to. Strings end with a zero.

The first process starts in `/`, with handles 0, 1 and 2 on the console, which has no input and whose output shows only in the trace. Processes take turns in a fixed order, and a run lasts until they've all ended. A bad instruction, a bad address or a division by zero ends its process with the code 255.

The machine has room for 1,024 processes with 64 handles each, and for paths and arguments of 4,095 bytes. It has no links and no owners. Its disk is in memory, and is thrown away after each run. A write that would pass `--max-disk` doesn't return an error, but ends the whole run.

## Instructions

Each takes 8 bytes, as laid out in src/cpu.stet. R is a register, and V is a value: numbers, labels, flags or strings, joined by `+`, `-` or `|`. A string stands for its address. A value may begin with a register, as in `r2+buffer-1`, and then can't use `|`.

| Instruction | Meaning |
|-|-|
| `set R, V` | R becomes V |
| `add`, `sub`, `mul`, `div`, `rem`, `band`, `bor`, `bxor`, `shl`, `shr`, with `R, V` | Unsigned arithmetic on R, which wraps. A shift uses the low five bits of V |
| `load`, `store`, `loadb`, `storeb`, with `R, V` | Moves a word or a byte between R and the address V |
| `push V`, `pop R`, `jump V`, `call V`, `ret` | As usual |
| `jeq`, `jne`, `jlt`, `jge`, with `R, V, LABEL` | Compares R with V as signed numbers, and may jump |
| `trap V` | Makes system call number V, whose arguments are on the stack with the first on top |
| `sys NAME, V, …` | Short for pushing the arguments, trapping and dropping them |
| `text "…"`, `bytes V, …`, `space N` | Data: a string, some bytes, or N zeros |

## System calls

The result is in `r0`, and is 0 unless the table gives one.

| Number | Call | Notes |
|-|-|-|
| 0 | `exit code` | Keeps the code's low byte |
| 1 | `fork` | Gives the child's number, and 0 in the child |
| 2 | `exec path, argument` | A program is a file with `SIM1` and then a memory image |
| 3 | `wait child` | Gives its exit code |
| 4 | `open path, flags` | Gives the lowest free handle |
| 5 | `close handle` | |
| 6, 7 | `read` or `write handle, buffer, size` | Gives the count. It waits for an empty or a full pipe |
| 8, 9 | `dup handle`, `dup2 handle, new` | Gives the copy, which shares the position and stays open on `exec` |
| 10 | `pipe buffer` | Stores the reading handle and the writing one, as two words |
| 11 | `stat path` | Gives a file's size |
| 12 | `list path, index, buffer, size` | Stores one name from a folder, and gives its size, or 0 after the last. Removing a name reorders the rest |
| 13 to 16 | `chdir`, `mkdir`, `rmdir` or `unlink path` | |
| 17 | `rename source, target` | Moves a file, but not a folder |
| 18 | `connect address` | Takes a pointer to a host's four bytes and a big-endian port, and gives a handle |

The flags are READ 1, WRITE 2, CREATE 4, TRUNCATE 8, APPEND 16, EXCLUSIVE 32 and CLOSE_ON_EXEC 64. An open needs READ or WRITE. CREATE, TRUNCATE and APPEND need WRITE, and EXCLUSIVE needs CREATE.

The errors, from -1 down, are MISSING, EXISTS, IS_FOLDER, NOT_FOLDER, NOT_EMPTY, NOT_PROGRAM, BAD_CALL, BAD_ADDRESS, BAD_FLAGS, BAD_HANDLE, TOO_LONG, TOO_MANY, NO_CHILD, BROKEN_PIPE and UNREACHABLE.
